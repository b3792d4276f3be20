// The command line. The comments on Options are also its --help.
import cli

// Designs a spoken phone menu, which is kept in the file DESIGN.
pub data Options {
  design: cli.File,
  load: cli.File?,    // read reasons, monthly calls and prompt lengths from this file
  script: cli.File?,  // write the voice artist's script here, and not to script.txt
}

Options is cli.Cli {
  design as "DESIGN", load as "--load CSV", script as "--script FILE"
}

pub fn Options.script_path(self) -> Path { @script?.path() else "script.txt" }
