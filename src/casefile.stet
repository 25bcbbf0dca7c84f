// Follows each trace to the place that it points to, and merges those that point to the same one.
import ./drive { Drive }
import ./evidence { Evidence, Trace }
import ./names { Place }

// A trace, and the path that it gives. A relative path starts at `folder`.
pub data Clue { trace: Trace, folder: Place, path: Text }

// All the evidence for one name that wasn't seen on the drive.
pub data Case { place: Place, evidence: Evidence }

data Pointer { trace: Trace, place: Place }

pub type Casefile {
  pointers: List<Pointer> = [],
  // The first spelling met of each absent name, by its folder's place followed by its key.
  spellings: Map<Place, Text> = Map(),
  // How many traces point off the drive, by the start of their path.
  pub readonly outside: Map<Text, Int> = Map(),
}

pub fn Casefile.new() -> Casefile { Casefile {} }

pub fn Casefile.add(edit self, drive: Drive, clue: Clue) {
  match drive.resolve(clue.folder, clue.path) {
    :inside(place) => if drive.standing(place) is not :present {
      spelled = @respell(drive, place)
      @pointers.push(Pointer { trace: clue.trace, place: spelled })
    }
    :outside(absolute) => {
      folder = absolute[..max(absolute.size - 1, 0)]
      @outside.increment("/{folder.first_items(2).join("/")}")
    }
    :nowhere => {}
  }
}

// Gives the absent names in `place` the spelling that they had in earlier traces.
fn Casefile.respell(edit self, drive: Drive, place: [Text]) -> Place {
  var spelled = List<Text>()
  for name in place {
    spelled.push(name)
    if drive.entry(spelled) is none {
      last = spelled.size - 1
      spelled[last] = names.key(name)
      spelled[last] = copy @spellings.get_or_insert(spelled, name)
    }
  }

  spelled
}

// Returns a case for each absent name, in the order of their places.
pub fn Casefile.cases(self) -> List<Case> {
  var cases = Map<Place, Case>()
  for pointer in @pointers {
    if edit cases.get(pointer.place) is some(case) {
      case.evidence.add(pointer.trace)
    } else {
      cases[pointer.place] = Case { place: pointer.place, evidence: Evidence.new(pointer.trace) }
    }
  }

  cases.values().sorted_by(case => case.place[..])
}
