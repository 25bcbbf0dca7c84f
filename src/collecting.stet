// Collects the traces from the files that survive on the drive.
import codec
import io
import sha256
import ./casefile { Casefile, Target }
import ./companions
import ./drive { Drive, Listing }
import ./evidence { Fingerprint, Trace }
import ./names { Place }
import ./numbering
import ./projects
import ./scanning

pub data Collection {
  casefile: Casefile = Casefile.new(),
  // The files that may hold traces but couldn't be read, each with the reason.
  unopened: Map<Text, Text> = Map(),
}

pub fn collect(top: io.Folder, drive: Drive) -> Collection {
  var collection = Collection {}
  for folder, listing in drive.folders {
    if names.is_machinery(folder) { continue }
    for name, entry in listing.entries {
      match entry {
        :link(target) => collection.add_link(drive, folder, name, target)
        :file(_) => collection.add_file(top, drive, folder, name)
        :folder | :other => {}
      }
    }

    collection.add_gaps(drive, folder, listing)
  }

  collection
}

fn Collection.add_link(edit self, drive: Drive, folder: Place, name: Str, target: Str) {
  trace = Trace {
    fingerprint: Fingerprint { kind: :link, contents: target },
    source: names.path(names.child(folder, name)),
    says: "points to {target}",
  }

  @casefile.add(drive, Target { folder, path: target }, trace)
}

fn Collection.add_file(edit self, top: io.Folder, drive: Drive, folder: Place, name: Str) {
  source = names.path(names.child(folder, name))
  if companions.owner(name) is some(owner) {
    @add_companion(top, drive, folder, source, owner)
  } else if scanning.syntax_of(name) is some(syntax) {
    @add_project(top, drive, folder, source, syntax)
  }
}

fn Collection.add_project(
  edit self,
  top: io.Folder,
  drive: Drive,
  folder: Place,
  source: Str,
  syntax: scanning.Syntax,
) {
  var reader = projects.Reader.new(syntax)
  contents = @checksum(top, source, chunk => reader.add(chunk)) else return
  for reference in take reader.finish() {
    target = Target {
      folder: copy folder,
      path: reference.path,
      stand_ins: reference.stand_ins,
      ignores_case: true,
    }

    fingerprint = Fingerprint { kind: :project, contents: copy contents }
    @casefile.add(drive, target, Trace {
      fingerprint,
      source: copy source,
      says: "refers to {reference.written}",
    })
  }
}

fn Collection.add_companion(
  edit self,
  top: io.Folder,
  drive: Drive,
  folder: Place,
  source: Str,
  owner: companions.Owner,
) {
  target = Target {
    folder: companions.owners_folder(folder),
    path: owner.name,
    stand_ins: owner.stand_ins,
    ignores_case: true,
  }

  if target.survives(drive) { return }

  // The name is the trace, so it stands even if the file can't be read. Its bytes only tell copies
  // apart.
  contents = if owner.is_boilerplate {
    source
  } else {
    @checksum(top, source, _ => {}) else owner.role
  }

  trace = Trace {
    fingerprint: Fingerprint { kind: :companion, contents },
    source,
    says: "{owner.role} for {owner.name}",
  }

  @casefile.add(drive, target, trace)
}

fn Collection.add_gaps(edit self, drive: Drive, folder: Place, listing: Listing) {
  // A file that has no companion or no backup isn't missing one.
  numbered = listing.entries.keys().filter(name => companions.owner(name) is none)
  for gap in numbering.gaps(numbered) {
    trace = Trace {
      fingerprint: Fingerprint { kind: :gap, contents: names.path(names.child(folder, gap.name)) },
      source: names.path(names.child(folder, gap.before)),
      says: "its series jumps to {gap.after}",
    }

    @casefile.add(drive, Target { folder: copy folder, path: gap.name, ignores_case: true }, trace)
  }
}

// Passes the file's bytes to `each` and returns their SHA-256 in hex, or notes why it couldn't be
// read.
fn Collection.checksum(edit self, top: io.Folder, path: Str, each: fn([u8])) -> Text? {
  var hash = sha256.Sha256.new()
  top.open(path).read_with(chunk => {
    hash.add(chunk)
    each(chunk)
  }) catch e {
    @unopened[path] = "{e.reason}"
    return none
  }

  codec.hex(hash.digest())
}
