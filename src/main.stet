// used-to-be DRIVE
//
// Exits with 0 after a full survey, 1 if part of the drive couldn't be read, 2 if the survey
// couldn't start, and 3 if a report couldn't be written.
import cli
import error
import io
import settings
import ./collecting { Cache }
import ./drawing
import ./evidence { Preview }
import ./inventory
import ./page
import ./references
import ./survey { Plan, Survey }

// Only `run` writes a file.
claim never uses files except [files.read, run]

// Reconstructs the names of deleted files from the traces left around them.
data Options {
  drive: cli.File,  // the folder to survey
  html: cli.File?,  // also write a page with the previews, which has to be off the drive
  json: Bool,  // print JSON in place of the drawing
  was_at: List<Text>,  // a path that projects know the drive by, such as /Volumes/Desk or G:
  thumbnails: List<cli.File>,  // a thumbnail cache to read besides your own
  checksum_all: Bool,  // read every file, to find renamed ones by their recorded SHA-256
  cross_mounts: Bool,  // also survey other disks that are mounted inside it
}

Options is cli.Cli {
  drive as "DRIVE",
  html as "--html FILE",
  was_at as "--was-at PATH",
  thumbnails as "--thumbnails FOLDER"
}

// Returns the path as projects' references are written, or none if it isn't absolute.
fn former_home(given: Str) -> Text? {
  path = try references.linux_path(given)
  if path.starts_with("/") { path } else { none }
}

// A cache that's on the drive is left out, since the survey comes across it anyway.
fn open_caches(options: Options) -> List<Cache> {
  var caches = List<Cache>()
  for given in options.thumbnails {
    folder = io.Folder.open_to_read(given.path())
    if not io.is_within(given.path(), options.drive.path()) {
      caches.push(Cache { folder, is_users_own: false })
    }
  }

  own = settings.path("XDG_CACHE_HOME/thumbnails")
    else settings.path("HOME/.cache/thumbnails")
    else return caches
  {
    if io.exists(own) and not io.is_within(own, options.drive.path()) {
      caches.push(Cache { folder: io.Folder.open_to_read(own), is_users_own: true })
    }
  } catch e {
    io.print_error("used-to-be: going on without your thumbnails: {e}")
  }

  caches
}

fn plan_of(options: Options) -> Plan {
  Plan {
    home: io.real_path(options.drive.path()),
    former_homes: options.was_at.map(given => {
      former_home(given) else fail error.other("--was-at needs an absolute path")
    }),
    crosses_mounts: options.cross_mounts,
    checksums_all: options.checksum_all,
  }
}

// A new file on the drive could overwrite the very blocks that a recovery tool would need. A link
// counts too, since one that dangles can't be told to lead elsewhere.
fn may_be_on_drive(file: Path, drive: Path) -> Bool {
  io.is_within(file, drive) or io.stat_no_follow(file)?.kind == :link
}

// Returns none if the preview can't be read. The page then says so.
fn load(preview: Preview, top: io.Folder, caches: [Cache]) -> List<u8>? {
  folder = if preview.cache is some(index) { caches[index].folder } else { top }
  folder.read(preview.path) catch _ { return none }
}

data WriteFailed { cause: io.Error }

// Returns whether all of the drive could be read.
fn run(options: Options, drive: Path, html: Path?) -> Bool {
  // The page is the only file that's written, and only after its place has been checked.
  claim never uses files except [files.read, io.save_with]
  claim before io.save_with(path: saved) { may_be_on_drive(saved, drive) returned false }

  if html is some(file) and may_be_on_drive(file, drive) {
    fail error.other("--html has to name a file that's off the drive, and isn't a link")
  }

  top = io.Folder.open_to_read(drive)
  caches = open_caches(options)
  result = survey.run(top, caches, plan_of(options))
  {
    // The page comes first, so that a pipe that's closed early can't cost it.
    if html is some(file) {
      io.save_with(file, add => page.write(result, preview => load(preview, top, caches), add))
    }

    io.with_stdout(
      add => add(if options.json { "{inventory.encode(result)}\n" } else { drawing.draw(result) })
    )
  } catch cause {
    fail WriteFailed { cause }
  }

  result.is_complete()
}

fn main() -> u8 {
  options = cli.read<Options>("used-to-be") catch e { return cli.report(e) }
  is_complete = run(options, options.drive.path(), options.html?.path()) catch e {
    if e is WriteFailed(failure) {
      return io.report(3, "used-to-be: couldn't write the report: {failure.cause}")
    }

    return io.report(2, "used-to-be: {e}")
  }

  if is_complete { 0 } else { 1 }
}
