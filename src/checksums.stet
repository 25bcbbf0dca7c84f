// Reads lists of checksums, and works out a file's own.
import codec
import io
import sha256
import ./references { Reference }

// Passes the file's bytes to `each`, and returns their SHA-256 in hex.
pub fn of_file(folder: io.Folder, path: Str, each: fn([u8])) -> Text {
  var hash = sha256.Sha256.new()
  folder.open(path).read_with(chunk => {
    hash.add(chunk)
    each(chunk)
  })

  codec.hex(hash.digest())
}

// Reads a line that sha256sum, md5sum or their like wrote, with or without --tag. Other hashes have
// as many digits as SHA-256, so the checksum is kept only if the line or `is_sha256` says it's
// that.
pub fn read_line(line: Str, is_sha256: Bool) -> Reference? {
  // A backslash at the start says that those in the name are escapes.
  plain = line.trim_prefix("\\")
  (hash, name, is_trusted) = if plain.cut(' ') is (first, some(rest)) and is_hash(first) {
    (first, if rest.get(0) is some(' ' | '*') { rest[1..] } else { rest }, is_sha256)
  } else {
    (tag, some(rest)) = plain.cut_text(" (") else return none
    (left, some(last)) = rest.cut_last(' ') else return none
    (last, try left.strip_suffix(") ="), tag == "SHA256")
  }

  if not is_hash(hash) or name is "" | "-" { return none }
  path = if plain == line {
    Text(name)
  } else {
    name.split_text("\\\\").map(part => part.replace("\\n", "\n")).join("\\")
  }

  Reference {
    written: name,
    path,
    sha256: if is_trusted and hash.size == 64 { hash.lower_ascii() } else { none },
  }
}

fn is_hash(text: Str) -> Bool {
  text.size >= 32 and text.bytes.all(byte => byte.to_digit(16) is not none)
}

test "a line gives any name, and a checksum if it's known to be SHA-256" {
  (upper, lower) = ("AB".repeat(32), "ab".repeat(32))
  expected = Reference { written: "a (1)", path: "a (1)", sha256: lower }
  expect read_line(each("{upper}  a (1)", "{lower} *a (1)"), true) == expected
  expect read_line("SHA256 (a (1)) = {lower}", false) == expected
  expect read_line(each("{lower}  a (1)", "MD5 (a (1)) = {lower[..32]}"), false)
    == Reference { ..expected, sha256: none }
  expect read_line("\\{lower}  a\\\\nb\\nc", true)?.path == "a\\nb\nc"
  expect read_line(each("", lower[..], "{lower}  -", "# a (b) = c", "abc  a.png"), true) is none
}
