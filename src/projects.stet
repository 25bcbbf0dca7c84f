// Reads a text project of any size, a piece at a time.
import system
import ./references { Reference, max_path_bytes }
import ./scanning { Syntax }

type Encoding = undecided | bytes | utf16_little | utf16_big

pub type Reader {
  syntax: Syntax,
  piece_bytes: Size,
  encoding: Encoding = :undecided,
  pending: List<u8> = [],
  // The first reference to each path.
  found: Map<Text, Reference> = Map(),
}

pub fn Reader.new(syntax: Syntax, piece_bytes: Size = 16 << 20) -> Reader {
  Reader { syntax, piece_bytes }
}

pub fn Reader.add(edit self, chunk: [u8]) {
  @pending.extend(chunk)
  if @pending.size < @piece_bytes { return }

  // A piece ends with a line if it can. In a longer line, the next piece overlaps this one by more
  // than any reference takes up.
  @read_byte_order_mark()
  if @last_line_end() is some(end) {
    @scan(end)
    @pending.remove_range(0, end)
  } else if @pending.size >= @piece_bytes + overlap {
    even = @pending.size - @pending.size % 2
    @scan(even)
    @pending.remove_range(0, even - overlap)
  }
}

const overlap = 4 * max_path_bytes

pub fn Reader.finish(edit self) -> List<Reference> {
  @read_byte_order_mark()
  @scan(@pending.size)
  @found.values()
}

fn Reader.read_byte_order_mark(edit self) {
  if @encoding is not :undecided { return }
  (encoding, size): (Encoding, Size) = match @pending[..] {
    [0xff, 0xfe, ..] => (:utf16_little, 2)
    [0xfe, 0xff, ..] => (:utf16_big, 2)
    [0xef, 0xbb, 0xbf, ..] => (:bytes, 3)
    else => (:bytes, 0)
  }

  @encoding = encoding
  @pending.remove_range(0, size)
}

fn Reader.last_line_end(self) -> Size? {
  if @encoding is :bytes { return try @pending.find_last('\n') + 1 }
  for index in reverse 0..@pending.size / 2 {
    if @unit(index) == 10 { return 2 * index + 2 }
  }

  none
}

// Returns a code unit of UTF-16.
fn Reader.unit(self, index: Size) -> u16 {
  unit = if @encoding is :utf16_big { @pending.be16(2 * index) } else { @pending.le16(2 * index) }
  unit else panic("callers ask only for whole units")
}

fn Reader.scan(edit self, end: Size) {
  // Bytes that aren't UTF-8 are decoded as they are in a file's name, so that the two still match.
  text = if @encoding is :bytes {
    system.decode_file_name(@pending[..end])
  } else {
    Text.from_utf16(List.filled_by(end / 2, index => @unit(index)))
  }

  for reference in scanning.scan(@syntax, text) {
    if not @found.has(reference.path) { @found[reference.path] = reference }
  }
}
