// used-to-be DRIVE
//
// Exits with 0 after a full survey, 1 if part of the drive couldn't be read, 2 if the survey
// couldn't start, and 3 if a report couldn't be written.
import cli
import io
import ./drawing
import ./survey { Plan, Survey }

// Reconstructs the names of deleted files from the traces left around them.
data Options {
  drive: cli.File,     // the folder to survey
  cross_mounts: Bool,  // also survey other disks that are mounted inside it
}

Options is cli.Cli { drive as "DRIVE" }

fn run_survey(options: Options) -> Survey {
  top = io.Folder.open_to_read(options.drive.path())
  plan = Plan { home: io.real_path(options.drive.path()), crosses_mounts: options.cross_mounts }
  survey.run(top, plan)
}

fn main() -> u8 {
  options = cli.read<Options>("used-to-be") catch e { return cli.report(e) }
  result = run_survey(options) catch e { return io.report(2, "used-to-be: {e}") }
  io.with_stdout(add => add(drawing.draw(result))) catch e {
    return io.report(3, "used-to-be: the report is incomplete: {e}")
  }

  if result.is_complete() { 0 } else { 1 }
}
