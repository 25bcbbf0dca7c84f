// Collects the traces from the files that survive on the drive, and from thumbnail caches.
import io
import ./casefile { Casefile, Target }
import ./checksums
import ./companions { Owner }
import ./drive { Drive, Listing }
import ./evidence { Facts, Fingerprint, Kind, Preview, Trace }
import ./names { Place }
import ./numbering
import ./projects
import ./scanning { Syntax }
import ./thumbnails { Label, Subject }
import ./trash

// A desktop's folder of thumbnails, off the drive. The user's own is mostly about other disks.
pub data Cache { folder: io.Folder, is_users_own: Bool }

pub data Collection {
  casefile: Casefile = Casefile.new(),
  // The files that may hold traces but couldn't be read, each with the reason.
  unopened: Map<Text, Text> = Map(),
}

// A surviving name. `path` is that of `name` in `folder`.
data Source { top: read io.Folder, folder: read Place, name: Str, path: Text }

pub fn collect(top: io.Folder, drive: Drive, caches: [Cache]) -> Collection {
  var collection = Collection {}
  for folder, listing in drive.folders {
    if names.is_machinery(folder) { continue }
    if trash.holds(folder) {
      collection.add_trash(top, drive, folder, listing)
      continue
    }

    for name, entry in listing.entries {
      source = Source { top, folder, name, path: names.path(names.child(folder, name)) }
      match entry {
        :link(target) => collection.add_link(drive, source, target)
        :file(stamp) => collection.add_file(drive, source, stamp.size)
        :folder | :other => {}
      }
    }

    if not thumbnails.is_store(folder) { collection.add_gaps(drive, folder, listing) }
  }

  for index, cache in caches { collection.add_cache(drive, cache, index) }

  collection
}

fn Collection.add_link(edit self, drive: Drive, source: Source, target: Str) {
  if source.name.starts_with(".#") { return }  // Emacs locks a file by a link to a user's name.

  fingerprint = Fingerprint { kind: :link, contents: target }
  trace = Trace { fingerprint, source: source.path, says: "points to {target}" }
  @casefile.add(drive, Target { folder: source.folder, path: target }, trace)
}

fn Collection.add_file(edit self, drive: Drive, source: Source, size: Int) {
  if thumbnails.has_cache_name(source.name) {
    label =
      thumbnails.read_label(@read(source.top, source.path, source.path) else return) else return
    base = if label.path.starts_with("/") {
      []
    } else {
      thumbnails.shared_base(source.folder) else return
    }

    preview = Preview { cache: none, path: source.path, bytes: size }
    @casefile.add(
      drive,
      Target { folder: base, path: label.path },
      trace_of(label, source.path, preview),
    )
  } else if companions.owner(source.name) is some(owner) {
    @add_companion(drive, source, owner)
  } else if thumbnails.subject(source.folder, source.name) is some(subject) {
    @add_thumbnail(drive, source, subject, size)
  } else if scanning.syntax_of(source.name) is some(syntax) {
    @add_project(drive, source, syntax)
  }
}

fn Collection.add_project(edit self, drive: Drive, source: Source, syntax: Syntax) {
  var reader = projects.Reader.new(syntax)
  contents = @checksum(source, chunk => reader.add(chunk)) else return
  kind: Kind = if syntax is :sha256_list | :checksum_list { :checksums } else { :project }
  for reference in take reader.finish() {
    target = Target {
      folder: copy source.folder,
      path: reference.path,
      stand_ins: reference.stand_ins,
      ignores_case: true,
    }

    fingerprint = Fingerprint { kind, contents: copy contents }
    trace = Trace {
      fingerprint,
      source: source.path,
      says: "refers to {reference.written}",
      facts: Facts { sha256: reference.sha256 },
    }

    @casefile.add(drive, target, trace)
  }
}

fn Collection.add_companion(edit self, drive: Drive, source: Source, owner: Owner) {
  target = Target {
    folder: companions.owners_folder(source.folder),
    path: owner.name,
    stand_ins: owner.stand_ins,
    ignores_case: true,
  }

  if target.survives(drive) { return }

  // The name is the trace, so it stands even if the file can't be read. Its bytes only tell copies
  // apart.
  var is_preset = false
  contents = if owner.is_boilerplate {
    source.path
  } else {
    @checksum(source, chunk => if chunk.contains("crs:PresetType") { is_preset = true })
      else owner.role
  }

  if is_preset { return }  // Lightroom's presets are .xmp files that never had a picture.

  fingerprint = Fingerprint { kind: :companion, contents }
  trace = Trace { fingerprint, source: source.path, says: "{owner.role} for {owner.name}" }
  @casefile.add(drive, target, trace)
}

fn Collection.add_thumbnail(edit self, drive: Drive, source: Source, subject: Subject, size: Int) {
  target = Target {
    folder: subject.folder,
    path: subject.name,
    stand_ins: subject.stand_ins,
    ignores_case: true,
  }

  @casefile.add(drive, target, Trace {
    // All the sizes of one file's thumbnail are copies of one trace.
    fingerprint: Fingerprint { kind: :thumbnail, contents: names.path(subject.folder) },
    source: source.path,
    says: "shows {subject.name}",
    preview: Preview { cache: none, path: source.path, bytes: size },
  })
}

fn Collection.add_cache(edit self, drive: Drive, cache: Cache, index: Size) {
  folder = cache.folder
  entries = folder.walk(enter: _ => true, on_failure: (path, e) => {
    @unopened[folder.name_of(path)] = "{e.reason}"
  }) catch e {
    @unopened[folder.name] = "{e.reason}"
    return
  }

  for entry in entries {
    name = entry.name.cut_last('/').1 else entry.name
    if entry.stat.kind is not :file or not thumbnails.has_cache_name(name) { continue }

    shown = folder.name_of(entry.name)
    label = thumbnails.read_label(@read(folder, entry.name, shown) else continue) else continue
    target = Target { folder: [], path: label.path }
    if not label.path.starts_with("/") or (cache.is_users_own and not target.is_on(drive)) {
      continue
    }

    preview = Preview { cache: index, path: entry.name, bytes: entry.stat.size }
    @casefile.add(drive, target, trace_of(label, shown, preview))
  }
}

// Returns a small file's bytes, or notes under the name `shown` why it couldn't be read.
fn Collection.read(edit self, folder: io.Folder, path: Str, shown: Str) -> List<u8>? {
  folder.read(path) catch e {
    @unopened[shown] = "{e.reason}"
    return none
  }
}

fn trace_of(label: Label, source: Str, preview: Preview) -> Trace {
  version = if label.modified is some(time) { "{time}" } else { "undated" }
  Trace {
    // All the sizes of one version's thumbnail are copies of one trace, in whichever cache.
    fingerprint: Fingerprint { kind: :thumbnail, contents: version },
    source,
    says: "shows {label.path}",
    facts: Facts { size: label.size, modified: label.modified },
    preview: if label.is_blank { none } else { preview },
  }
}

fn Collection.add_trash(edit self, top: io.Folder, drive: Drive, folder: Place, listing: Listing) {
  for name, entry in listing.entries {
    if entry is not :file(_) or not trash.is_record(folder, name) { continue }

    source = names.path(names.child(folder, name))
    contents = @read(top, source, source) else continue
    record = trash.read_record(folder, name, contents) else continue
    @casefile.add(
      drive,
      Target { folder: record.base, path: record.path },
      Trace {
        fingerprint: Fingerprint { kind: :trash, contents: contents.utf8_lossy() },
        source,
        says: "was at {record.path}",
        facts: Facts { went_to: record.went_to },
      },
    )
  }
}

fn Collection.add_gaps(edit self, drive: Drive, folder: Place, listing: Listing) {
  // A file that has no companion or no backup isn't missing one.
  numbered = listing.entries.keys().filter(name => companions.owner(name) is none)
  for gap in numbering.gaps(numbered) {
    trace = Trace {
      fingerprint: Fingerprint { kind: :gap, contents: names.path(names.child(folder, gap.name)) },
      source: names.path(names.child(folder, gap.before)),
      says: "its series jumps to {gap.after}",
    }

    @casefile.add(drive, Target { folder: copy folder, path: gap.name, ignores_case: true }, trace)
  }
}

// Passes the file's bytes to `each` and returns their SHA-256 in hex, or notes why it couldn't be
// read.
fn Collection.checksum(edit self, source: Source, each: fn([u8])) -> Text? {
  checksums.of_file(source.top, source.path, each) catch e {
    @unopened[source.path] = "{e.reason}"
    return none
  }
}
