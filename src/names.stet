// File names and paths as text.
import printf
import unicode

// A path below the top of the drive, as its names. The top itself is the empty list.
pub type Place = List<Text>

// Returns what two spellings of a name have in common. Macs and Windows ignore case, and Macs
// store an accent apart from its letter, so the projects that they save may spell a name either
// way.
pub fn key(name: Str) -> Text {
  if name.is_ascii() { name.lower_ascii() } else { unicode.nfc(unicode.fold_simple(name)) }
}

// Returns the names in a path, without the empty ones and `.`.
pub fn split(path: Str) -> List<Text> {
  var parts = List<Text>()
  for part in path.split('/') {
    if part != "" and part != "." { parts.push(part) }
  }

  parts
}

pub fn path(place: [Text]) -> Text {
  if place.is_empty() { "." } else { place.join("/") }
}

pub fn child(folder: [Text], name: Str) -> Place {
  var place = copy folder
  place.push(name)
  place
}

pub fn is_below(place: [Text], folder: [Text]) -> Bool {
  place.size > folder.size and place[..folder.size] == folder
}

// Whether the folder is one that a program keeps for itself. The paths and numbers in there aren't
// about the desk's files.
pub fn is_machinery(folder: [Text]) -> Bool {
  folder.any(
    name => name is ".git" | ".hg" | ".svn" | "node_modules" | "site-packages" | "__pycache__"
  )
}

// Returns the name without its extension, and the extension in lowercase, which may be empty.
pub fn stem_and_extension(name: Str) -> (Str, Text) {
  (stem, some(extension)) = name.cut_last('.') else return (name, "")
  if stem == "" { (name, "") } else { (stem, extension.lower_ascii()) }
}

// Returns text from the drive in a form that can't move the cursor or start a line.
pub fn printable(text: Str) -> Text { printf.replace_control_chars(text) }

expect key("Cafe\u{301}.PNG") == key("caf\u{e9}.png")
expect key("cafe.png") != key("caf\u{e9}.png")
expect split("/a//./b/../c/") == ["a", "b", "..", "c"]
expect not printable("a\n\u{1b}[2Jb").bytes.any(byte => byte < 32)
