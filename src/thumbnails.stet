// Recognizes thumbnails, and says which file each one shows.
import gzip
import system
import ./companions
import ./names { Place }
import ./references

// What a Linux desktop's thumbnail records about its file. `is_blank` marks the single pixel that
// records a failure to draw one.
pub data Label { path: Text, size: Int?, modified: Int?, is_blank: Bool }

// Desktops name a thumbnail by the MD5 of its file's address.
pub fn has_cache_name(name: Str) -> Bool {
  name.strip_suffix(".png") is some(hash)
    and hash.size == 32
    and hash.bytes.all(byte => byte.to_digit(16) is not none)
}

const png_signature: [u8; 8] = [0x89, 'P', 'N', 'G', '\r', '\n', 0x1a, '\n']

// Returns none if this is no PNG, or has no address of a file. One that's cut short may still do.
pub fn read_label(png: [u8]) -> Label? {
  var rest = try png.strip_prefix(png_signature), notes = Map<Text, Text>()
  width = try rest.be32(8)
  while rest.be32(0) is some(size) and rest.slice(8, 8 + Int(size)) is some(contents) {
    if read_note(rest[4..8], contents) is some((key, value)) { notes[key] = value }
    rest = rest.slice(12 + Int(size), rest.size) else break
  }

  Label {
    path: try references.linux_path(references.decode(try notes.get("Thumb::URI"))),
    size: notes.get("Thumb::Size")?.to_int(),
    modified: notes.get("Thumb::MTime")?.cut('.').0.to_int(),
    is_blank: width <= 1,
  }
}

// An address takes up to three bytes for each of its path's, after a scheme and a host.
const max_note_bytes = 4 * references.max_path_bytes

// Reads one of PNG's text chunks. KDE compresses the long ones.
fn read_note(kind: [u8], contents: [u8]) -> (Text, Text)? {
  if kind != "tEXt".bytes and kind != "zTXt".bytes { return none }
  (key, some(stored)) = contents.cut(0) else return none
  value = if kind == "tEXt".bytes {
    copy stored
  } else {
    gzip.decompress(try stored.slice(1, stored.size), max_note_bytes, :zlib) catch _ { return none }
  }

  (Text.from_latin1(key), system.decode_file_name(value))
}

// Returns the folder that a label's relative path starts at, for a thumbnail that's in `folder`.
// Only a shared cache, which travels with its files, has such paths.
pub fn shared_base(folder: [Text]) -> Place? { copy folder[..try folder.find(".sh_thumbnails")] }

// The file that a thumbnail is named after, or whose name its folder has.
pub data Subject { folder: Place, name: Text, stand_ins: List<Text> = [] }

// Recognizes .thumbs/NAME, .thumbnails/NAME.jpg and a Synology's @eaDir/NAME/SYNOPHOTO_THUMB_M.jpg.
pub fn subject(folder: [Text], name: Str) -> Subject? {
  (stem, extension) = names.stem_and_extension(name)
  if extension is not "png" | "jpg" | "jpeg" | "webp" | "gif" { return none }

  depth = folder.size
  if depth >= 2 and folder[depth - 2] == "@eaDir" and name.contains("_THUMB") {
    return Subject { folder: copy folder[..depth - 2], name: folder[depth - 1] }
  }

  if try folder.last() is not ".thumbs" | ".thumbnails" { return none }
  above = copy folder[..depth - 1]
  if references.from_path(stem) is not none {
    return Subject { folder: above, name: stem, stand_ins: [name] }
  }

  // The thumbnail may not be in its file's format.
  Subject { folder: above, name, stand_ins: companions.media_names(stem) }
}

// Whether the folder holds only thumbnails, whose numbering says nothing new.
pub fn is_store(folder: [Text]) -> Bool {
  folder.any(name => name is "@eaDir" | ".thumbs" | ".thumbnails" | ".sh_thumbnails" | ".cache")
}
