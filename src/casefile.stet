// Follows each trace to the place that it points to, and merges those that point to the same one.
import ./copies { Pointer }
import ./drive { Drive }
import ./evidence { Evidence, Preview, Trace }
import ./names { Place }

// The file that a trace points to. A relative path starts at `folder`. Where the trace doesn't give
// the whole name, `stand_ins` has the other names that the file may have had.
pub data Target {
  folder: Place,
  path: Text,
  stand_ins: List<Text> = [],
  ignores_case: Bool = false,
}

pub fn Target.is_on(self, drive: Drive) -> Bool { drive.resolve(@folder, @path) is :inside(_) }

pub fn Target.survives(self, drive: Drive) -> Bool {
  drive.resolve(@folder, @path) is :inside(place) and @survives_at(drive, place)
}

fn Target.survives_at(self, drive: Drive, place: [Text]) -> Bool {
  if drive.standing(place) is :present { return true }

  (folder, name) = (place[..place.size - 1], place[place.size - 1][..])
  (@ignores_case and drive.spelling(folder, name) is not none)
    or @stand_ins.any(other => drive.spelling(folder, other) is not none)
}

// All the evidence for one name that wasn't seen on the drive, and its largest preview.
pub data Case {
  place: Place,
  stand_ins: List<Text>,
  evidence: Evidence,
  preview: Preview? = none,
  // The places that copies of its traces lead to instead.
  other_places: Set<Place> = Set(),
} where place.size > 0  // The drive's top is never absent.

pub type Casefile {
  pointers: List<Pointer> = [],
  // The first spelling met of each absent name, by its folder's place followed by its key.
  spellings: Map<Place, Text> = Map(),
  // How many traces point off the drive, by the start of their path.
  pub readonly outside: Map<Text, Int> = Map(),
}

pub fn Casefile.new() -> Casefile { Casefile {} }

pub fn Casefile.add(edit self, drive: Drive, target: Target, trace: Trace) {
  match drive.resolve(target.folder, target.path) {
    :inside(place) => if not target.survives_at(drive, place) {
      spelled = @respell(drive, place)
      @pointers.push(Pointer { trace, place: spelled, stand_ins: target.stand_ins })
    }
    :outside(absolute) => {
      folder = absolute[..max(absolute.size - 1, 0)]
      @outside.increment("/{folder.first_items(2).join("/")}")
    }
    :nowhere => {}
  }
}

// Gives the absent names in `place` the spelling that they had in earlier traces.
fn Casefile.respell(edit self, drive: Drive, place: [Text]) -> Place {
  var spelled = List<Text>()
  for name in place {
    spelled.push(name)
    if drive.entry(spelled) is none {
      last = spelled.size - 1
      spelled[last] = names.key(name)
      spelled[last] = copy @spellings.get_or_insert(spelled, name)
    }
  }

  spelled
}

// If other traces give one of the pointer's stand-ins, its file is taken to be that one.
fn Casefile.completed(self, pointer: Pointer) -> Pointer {
  folder = pointer.place[..pointer.place.size - 1]
  for other in pointer.stand_ins {
    if @spellings.get(names.child(folder, names.key(other))) is some(name) {
      return Pointer { trace: pointer.trace, place: names.child(folder, name), stand_ins: [] }
    }
  }

  pointer
}

// Returns a case for each absent name, in the order of their places.
pub fn Casefile.cases(self, drive: Drive) -> List<Case> {
  var pointers = @pointers.map(pointer => @completed(pointer))
  copies.gather(drive, edit pointers)

  var cases = Map<Place, Case>()
  for pointer in pointers {
    edit case = cases.get_or_insert_by(pointer.place, () => {
      Case {
        place: pointer.place,
        stand_ins: pointer.stand_ins,
        evidence: Evidence.new(pointer.trace),
      }
    })

    case.evidence.add(pointer.trace)
    if pointer.trace.preview is some(preview) and preview.bytes > (case.preview?.bytes else 0) {
      case.preview = preview
    }

    if pointer.moved_from is some(other) { case.other_places.add(other) }
    if pointer.stand_ins.is_empty() { case.stand_ins.clear() }  // This trace knows the whole name.
  }

  without_settled_guesses(cases.values().sorted_by(case => case.place[..]))
}

// Leaves out the guess at a numbered folder if other traces lead through that folder. It's then
// drawn as a missing folder, with their evidence.
fn without_settled_guesses(take sorted: List<Case>) -> List<Case> {
  var kept = List<Case>()
  for case in take sorted {
    if kept.last() is some(above)
        and above.evidence.is_only_gaps()
        and names.is_below(case.place, above.place) {
      _ = kept.pop()
    }

    kept.push(case)
  }

  kept
}
