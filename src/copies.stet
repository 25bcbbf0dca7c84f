// Keeps copies of one trace from multiplying the missing files.
//
// A project that's copied into a backup folder has the same relative paths, which now lead to
// places where no file ever was. There's no telling the copy from the original, so the name is put
// where it's best supported, and the other places are listed beside it.
import ./drive { Drive }
import ./evidence { Fingerprint, Trace }
import ./names { Place }

// A trace, and the unseen place that it leads to. `moved_from` is where it led before it was
// gathered with its copies.
pub data Pointer { trace: Trace, place: Place, stand_ins: List<Text>, moved_from: Place? = none }

pub fn gather(drive: Drive, edit pointers: List<Pointer>) {
  // The positions of the pointers that are copies of each other. Those into a folder that couldn't
  // be read stay as they are, so that they're never listed beside a lost file.
  var groups = Map<(Fingerprint, Text), List<Size>>()
  for index, pointer in pointers {
    if drive.standing(pointer.place) is :absent {
      groups.get_or_insert((pointer.trace.fingerprint, pointer.trace.says), []).push(index)
    }
  }

  // The places that some trace leads to in all of its copies.
  var supported = Set<Place>()
  for _, group in groups {
    first = pointers[group[0]].place
    if group.all(index => pointers[index].place == first) { supported.add(first) }
  }

  for _, group in groups {
    strays = group.filter(index => not supported.has(pointers[index].place))
    if strays.is_empty() { continue }

    best = group.min_by(index => {
      place = pointers[index].place[..]
      (not supported.has(place), missing_names(drive, place), place.size, place)
    }) else panic("a group has a pointer")

    place = copy pointers[best].place
    for index in strays {
      edit pointer = pointers[index]
      if pointer.place != place { pointer.moved_from = replace(edit pointer.place, copy place) }
    }
  }
}

fn missing_names(drive: Drive, place: [Text]) -> Int {
  var depth = place.size
  while depth > 0 and drive.entry(place[..depth]) is none { depth -= 1 }
  place.size - depth
}
