fn paths(syntax: Syntax, contents: [u8], piece_bytes: Size) -> List<Text> {
  var reader = Reader.new(syntax, piece_bytes)
  for chunk in contents.chunks(97) { reader.add(chunk) }
  reader.finish().map(reference => reference.path)
}

fn encoded(text: Str, encoding: Encoding) -> List<u8> {
  if encoding is :undecided { return copy text.bytes }
  if encoding is :bytes { return concat(["\u{feff}", text]) }

  var units = List<u16>(), out = List<u8>()
  units.extend_utf16("\u{feff}{text}")
  for unit in units {
    if encoding is :utf16_big { out.put_be16(unit) } else { out.put_le16(unit) }
  }

  out
}

test "no reference is lost or cut in two between pieces, in any encoding" {
  expected = List.filled_by(1500, index => "art/café {index}.png")
  (encoding, piece_bytes) = (each(Encoding.all), each(1000, 1 << 20))
  expect paths(:prose, encoded(expected.join("\r\n"), encoding), piece_bytes) == expected

  one_line = expected.map(path => "<image href=\"{path}\"/>").join("")
  expect paths(:markup, encoded(one_line, encoding), piece_bytes) == expected
}

expect paths(:code, `"a.png", "./b.png", "a.png"`, 1000) == ["a.png", "./b.png"]
expect paths(:code, "", 1000).is_empty()
