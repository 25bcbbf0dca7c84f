// Collects the traces from the files that survive on the drive.
import codec
import io
import sha256
import ./casefile { Casefile, Target }
import ./companions
import ./drive { Drive, Listing }
import ./evidence { Fingerprint, Trace }
import ./names { Place }
import ./numbering

pub data Collection {
  casefile: Casefile = Casefile.new(),
  // The files that may hold traces but couldn't be read, each with the reason.
  unopened: Map<Text, Text> = Map(),
}

pub fn collect(top: io.Folder, drive: Drive) -> Collection {
  var collection = Collection {}
  for folder, listing in drive.folders {
    for name, entry in listing.entries {
      match entry {
        :link(target) => collection.add_link(drive, folder, name, target)
        :file(_) => collection.add_companion(top, drive, folder, name)
        :folder | :other => {}
      }
    }

    collection.add_gaps(drive, folder, listing)
  }

  collection
}

fn Collection.add_link(edit self, drive: Drive, folder: Place, name: Str, target: Str) {
  trace = Trace {
    fingerprint: Fingerprint { kind: :link, contents: target },
    source: names.path(names.child(folder, name)),
    says: "points to {target}",
  }

  @casefile.add(drive, Target { folder, path: target }, trace)
}

fn Collection.add_companion(edit self, top: io.Folder, drive: Drive, folder: Place, name: Str) {
  owner = companions.owner(name) else return
  target = Target {
    folder: companions.owners_folder(folder),
    path: owner.name,
    stand_ins: owner.stand_ins,
    ignores_case: true,
  }

  if target.survives(drive) { return }

  // The name is the trace, so it stands even if the file can't be read. Its bytes only tell copies
  // apart.
  source = names.path(names.child(folder, name))
  contents = if owner.is_boilerplate { source } else { @checksum(top, source) else name }
  trace = Trace {
    fingerprint: Fingerprint { kind: :companion, contents },
    source,
    says: "{owner.role} for {owner.name}",
  }

  @casefile.add(drive, target, trace)
}

fn Collection.add_gaps(edit self, drive: Drive, folder: Place, listing: Listing) {
  // A file that has no companion or no backup isn't missing one.
  numbered = listing.entries.keys().filter(name => companions.owner(name) is none)
  for gap in numbering.gaps(numbered) {
    trace = Trace {
      fingerprint: Fingerprint { kind: :gap, contents: names.path(names.child(folder, gap.name)) },
      source: names.path(names.child(folder, gap.before)),
      says: "its series jumps to {gap.after}",
    }

    @casefile.add(drive, Target { folder: copy folder, path: gap.name, ignores_case: true }, trace)
  }
}

// Returns the file's SHA-256 in hex, or notes why it couldn't be read.
fn Collection.checksum(edit self, top: io.Folder, path: Str) -> Text? {
  var hash = sha256.Sha256.new()
  top.open(path).read_with(chunk => hash.add(chunk)) catch e {
    @unopened[path] = "{e.reason}"
    return none
  }

  codec.hex(hash.digest())
}
