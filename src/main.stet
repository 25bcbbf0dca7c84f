// used-to-be DRIVE
//
// Exits with 0 after a full survey, 1 if part of the drive couldn't be read, 2 if the survey
// couldn't start, and 3 if a report couldn't be written.
import cli
import error
import io
import settings
import ./collecting { Cache }
import ./drawing
import ./references
import ./survey { Plan, Survey }

// Reconstructs the names of deleted files from the traces left around them.
data Options {
  drive: cli.File,  // the folder to survey
  was_at: List<Text>,  // a path that projects know the drive by, such as /Volumes/Desk or G:
  thumbnails: List<cli.File>,  // a thumbnail cache to read besides your own
  checksum_all: Bool,  // read every file, to find renamed ones by their recorded SHA-256
  cross_mounts: Bool,  // also survey other disks that are mounted inside it
}

Options is cli.Cli {
  drive as "DRIVE", was_at as "--was-at PATH", thumbnails as "--thumbnails FOLDER"
}

// Returns the path as projects' references are written, or none if it isn't absolute.
fn former_home(given: Str) -> Text? {
  path = try references.linux_path(given)
  if path.starts_with("/") { path } else { none }
}

// A cache that's on the drive is left out, since the survey comes across it anyway.
fn open_caches(options: Options) -> List<Cache> {
  var caches = List<Cache>()
  for given in options.thumbnails {
    folder = io.Folder.open_to_read(given.path())
    if not io.is_within(given.path(), options.drive.path()) {
      caches.push(Cache { folder, is_users_own: false })
    }
  }

  own = settings.path("XDG_CACHE_HOME/thumbnails")
    else settings.path("HOME/.cache/thumbnails")
    else return caches
  {
    if io.exists(own) and not io.is_within(own, options.drive.path()) {
      caches.push(Cache { folder: io.Folder.open_to_read(own), is_users_own: true })
    }
  } catch e {
    io.print_error("used-to-be: going on without your thumbnails: {e}")
  }

  caches
}

fn run_survey(options: Options) -> Survey {
  former_homes = options.was_at.map(given => {
    former_home(given) else fail error.other("--was-at needs an absolute path")
  })

  top = io.Folder.open_to_read(options.drive.path())
  home = io.real_path(options.drive.path())
  survey.run(top, open_caches(options), Plan {
    home,
    former_homes,
    crosses_mounts: options.cross_mounts,
    checksums_all: options.checksum_all,
  })
}

fn main() -> u8 {
  options = cli.read<Options>("used-to-be") catch e { return cli.report(e) }
  result = run_survey(options) catch e { return io.report(2, "used-to-be: {e}") }
  io.with_stdout(add => add(drawing.draw(result))) catch e {
    return io.report(3, "used-to-be: the report is incomplete: {e}")
  }

  if result.is_complete() { 0 } else { 1 }
}
