// Builds files for tests.
import crc

pub fn png_chunk(kind: Str, contents: [u8]) -> List<u8> {
  var chunk = List<u8>()
  chunk.put_be32(u32(contents.size))
  chunk.extend(concat([kind, contents]))
  chunk.put_be32(crc.crc32(0, chunk[4..]))
  chunk
}

// A PNG with these chunks in place of its pixels.
pub fn png(width: u32, chunks: [u8]) -> List<u8> {
  header = concat([width.be_bytes(), width.be_bytes(), [8, 0, 0, 0, 0]])
  concat([[0x89], "PNG\r\n\u{1a}\n", png_chunk("IHDR", header), chunks, png_chunk("IEND", [])])
}

pub fn thumbnail(uri: Str, size: Int = 1, modified: Int = 1, width: u32 = 128) -> List<u8> {
  notes = ["URI\u{0}{uri}", "Size\u{0}{size}", "MTime\u{0}{modified}"]
  png(width, notes.flat_map(note => png_chunk("tEXt", "Thumb::{note}")))
}
