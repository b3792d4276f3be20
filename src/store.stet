// Keeps the design's file up to date with the app.
import ./app { App }
import ./design_file { DesignFile }

// `saved_revision` is the app's revision that the file holds.
pub data Store { file: DesignFile, saved_revision: Int? }

pub fn Store.save(edit self, app: App, path: Path) {
  @file.save(path, app.report.design)
  @saved_revision = app.revision
}

// After a failure the work goes on, and main's `autosave` tries again.
pub fn Store.save_or_warn(edit self, edit app: App, path: Path) {
  app.save_problem = none
  @save(app, path) catch e { app.save_problem = e.message }
}
