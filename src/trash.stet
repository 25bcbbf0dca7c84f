// Reads the records that a Linux desktop keeps of what it has put in the trash.
import system
import ./names { Place }
import ./references

// `path` is where the item was. If it's relative, it starts at `base`. The item may still be at
// `went_to`.
pub data Record { base: Place, path: Text, went_to: Place }

// Whether the folder is in the trash of a desktop or a file server. What's there has left its
// neighbors behind, so its relative paths and its numbering mean nothing.
pub fn holds(folder: [Text]) -> Bool { start_of(folder) is not none }

fn start_of(folder: [Text]) -> Size? {
  for depth, name in folder {
    if name.starts_with(".Trash") or name is "$RECYCLE.BIN" | "#recycle" { return depth }
    if name == "Trash" and depth > 0 and folder[depth - 1] == "share" { return depth }
  }

  none
}

pub fn is_record(folder: [Text], name: Str) -> Bool {
  folder.last() == "info" and name.ends_with(".trashinfo") and holds(folder)
}

pub fn read_record(folder: [Text], name: Str, contents: [u8]) -> Record? {
  text = system.decode_file_name(contents)
  address = try text.lines().filter_map(line => line.strip_prefix("Path=")).first()
  files = names.child(folder[..folder.size - 1], "files")
  Record {
    base: copy folder[..try start_of(folder)],
    path: references.decode(address),
    went_to: names.child(files, name.trim_suffix(".trashinfo")),
  }
}

test "a record says where its item was, and where it went" {
  folder = names.split("usb/.Trash/1000/info")
  expect is_record(folder, "a.2.png.trashinfo")
  expect read_record(folder, "a.2.png.trashinfo", "[Trash Info]\nPath=my%20art/a.png\n") == Record {
    base: ["usb"],
    path: "my art/a.png",
    went_to: names.split("usb/.Trash/1000/files/a.2.png"),
  }

  expect read_record(folder, "a.trashinfo", "[Trash Info]\n") is none
}

expect holds(names.split(each(".Trash-1000/files/a", "jo/.local/share/Trash", ".Trashes/501")))
expect not holds(names.split(each("", "stories/Trash")))
