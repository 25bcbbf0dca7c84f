// What a survey saw of the drive, and what can be said about a place on it.
import ./names { Place }

// `modified` is in seconds since 1970.
pub data Stamp { size: Int, modified: Int }

// A link holds its target as it's stored. `other` is a pipe, a socket or a device, or a name that
// couldn't be examined.
pub type Entry = file(Stamp) | folder | link(Text) | other

// `spellings` maps a name's key to the name, where the two differ.
pub type Listing {
  pub readonly entries: Map<Text, Entry> = Map(),
  spellings: Map<Text, Text> = Map(),
}

pub type Drive {
  // The absolute path of the drive's top.
  home: List<Text>,
  // The absolute paths that it has had on other machines.
  former_homes: List<List<Text>>,
  pub readonly folders: Map<Place, Listing> = Map(),
  // The folders that couldn't be read, or not to their end, each with the reason.
  pub readonly unread: Map<Place, Text> = Map(),
}

// A place is `hidden` if it wasn't seen, but lies in a folder that couldn't be read.
pub type Standing = present | hidden | absent

// Where a path leads. `outside` holds an absolute path. A path leads `nowhere` if it goes through a
// file or a loop of links.
pub type Destination = inside(Place) | outside(List<Text>) | nowhere

// Linux gives up on a path after following this many links.
const max_links = 40

pub fn Drive.new(home: Str, former_homes: [Text]) -> Drive {
  Drive { home: names.split(home), former_homes: former_homes.map(path => names.split(path)) }
}

pub fn Drive.add(edit self, folder: Place, name: Str, take entry: Entry) {
  edit listing = @folders.get_or_insert(folder, Listing {})
  key = names.key(name)
  if key != name { listing.spellings[key] = name }
  listing.entries[name] = entry
}

pub fn Drive.mark_unread(edit self, folder: Place, reason: Str) {
  claim @unread.has(folder)

  @unread[folder] = reason
}

pub fn Drive.entry(self, place: [Text]) -> read Entry? {
  name = try place.last()
  (try @folders.get(place[..place.size - 1])).entries.get(name)
}

// Returns the name in `folder` that's spelled like `name`, or else one with the same key.
pub fn Drive.spelling(self, folder: [Text], name: Str) -> Text? {
  listing = try @folders.get(folder)
  if listing.entries.has(name) { return name }
  key = names.key(name)
  if listing.entries.has(key) { key } else { try listing.spellings.get(key) }
}

pub spec fn Drive.was_seen(self, place: [Text]) -> Bool {
  place.size == 0
    or (@folders.get(place[..place.size - 1]) is some(listing)
      and listing.entries.has(place[place.size - 1]))
}

pub spec fn Drive.is_in_unread_folder(self, place: [Text]) -> Bool {
  any depth in 0..place.size { @unread.has(place[..depth]) }
}

pub fn Drive.standing(self, place: [Text]) -> Standing {
  claim (result is :present) == @was_seen(place)
  claim (result is :absent) == (not @was_seen(place) and not @is_in_unread_folder(place))

  if place.is_empty() or @entry(place) is not none { return :present }
  for depth in 0..place.size {
    if @unread.has(place[..depth]) { return :hidden }
  }

  :absent
}

// Follows `path` from `folder` as the kernel would, but carries on by name where something is
// missing. A folder on the way may be spelled differently, but the last name is kept as it's given.
pub fn Drive.resolve(self, folder: [Text], path: Str) -> Destination {
  var place = copy folder, pending = names.split(path).reversed(), links = 0
  var is_absolute = path.starts_with("/")
  loop {
    if is_absolute {
      absolute = pending.reversed()
      below = @below_home(absolute) else return :outside(without_dots(absolute))
      (place, pending, is_absolute) = ([], below.reversed(), false)
    }

    written = pending.pop() else return :inside(place)
    if written == ".." {
      if place.pop() is none and not @home.is_empty() {
        pending.extend(@home[..@home.size - 1].reversed())
        is_absolute = true
      }

      continue
    }

    is_last = pending.is_empty()
    place.push(if is_last { written } else { @spelling(place, written) else written })
    match @entry(place) {
      some(:link(target)) => {
        links += 1
        if links > max_links { return :nowhere }
        _ = place.pop()
        pending.extend(names.split(target).reversed())
        is_absolute = target.starts_with("/")
      }
      some(:file(_)) => if not is_last { return :nowhere }
      some(:folder) | some(:other) | none => {}
    }
  }
}

// Returns the rest of an absolute path after the longest of the drive's homes that it goes through.
fn Drive.below_home(self, absolute: [Text]) -> List<Text>? {
  var reached = List<Text>(), longest = -1, rest: Int? = none
  for used in 0..=absolute.size {
    if reached.size > longest and (reached == @home or @former_homes.has(reached)) {
      (longest, rest) = (reached.size, used)
    }

    if absolute.get(used) is some(name) { step(edit reached, name) }
  }

  copy absolute[(try rest)..]
}

fn without_dots(absolute: [Text]) -> List<Text> {
  var reached = List<Text>()
  for name in absolute { step(edit reached, name) }
  reached
}

fn step(edit reached: List<Text>, name: Str) {
  if name == ".." { _ = reached.pop() } else { reached.push(name) }
}
