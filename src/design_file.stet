// The file that holds the design. Two copies of the program may have it open, so a save only
// replaces what this copy read or wrote.
import io
import ./design { Design }
import ./saved

// `known` is what the file may hold. It has several entries after a save that failed, since that
// may still have replaced the file.
pub type DesignFile { known: List<List<u8>> }

pub data FileProblem { message: Text }

// The design is none if there's no such file yet.
pub fn open(path: Path) -> (DesignFile, Design?) fails FileProblem {
  bytes = io.read(path) catch e {
    if e.reason is :missing { return (DesignFile { known: [] }, none) }
    fail FileProblem { message: "can't read the design: {e}" }
  }

  design = saved.decode(bytes) catch e {
    fail FileProblem { message: "{path.display()} isn't a design: {e.reason}" }
  }

  (DesignFile { known: [bytes] }, design)
}

pub fn DesignFile.save(edit self, path: Path, design: Design) fails FileProblem {
  bytes = saved.encode(design).into_bytes()
  @known.push_unique(bytes)
  io.update(path, wait: 2s, had => {
    if had is some(contents) and not @known.any(each => each == contents) {
      fail FileProblem { message: "another program has changed {path.display()}" }
    }

    bytes
  }) catch io.Error(e) {
    fail FileProblem { message: "{e}" }
  }

  @known = [bytes]
}
