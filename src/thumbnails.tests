import codec
import ./samples

test "a desktop's thumbnail gives its file's path, size and time" {
  expect read_label(samples.thumbnail("file:///a/b%20%23c.psd", size: 7, modified: 9))
    == Label { path: "/a/b #c.psd", size: 7, modified: 9, is_blank: false }
  expect read_label(samples.thumbnail("file:///a.psd", width: 1))?.is_blank == true
  expect read_label(each(samples.thumbnail("https://x.org/a.png"), samples.png(9, []), [])) is none
}

test "a compressed address is read" {
  // Python's zlib made this.
  packed = codec.from_hex(
    "789c4bcbcc49b5d2d7d7cf482d4ad54f492dced64f2c2ad1cfcb2f2ac9503532c84d2cd02b284e0100f2650cec"
  ) else panic("it's hex")
  png = samples.png(128, samples.png_chunk("zTXt", concat(["Thumb::URI", [0, 0], packed])))
  expect read_label(png)?.path == "/here/desk/art/north map.psd"
}

test "a damaged thumbnail is read as far as it goes" (position: u8, byte: u8) {
  var png = samples.thumbnail("file:///a.psd")
  at = Int(position) % png.size
  expect read_label(png[..at])?.path == if at >= 65 { "/a.psd" } else { none }
  png[at] = byte
  _ = read_label(png)
}

test "other thumbnails give their file by where they are" {
  expect subject(["a", "@eaDir", "b.ai"], "SYNOPHOTO_THUMB_M.jpg")
    == Subject { folder: ["a"], name: "b.ai" }
  expect subject(["a", ".thumbs"], "b.psd.jpg")?.name == "b.psd"
  expect subject([".thumbs"], "b.jpg") is some(found)
    and found.name == "b.jpg"
    and found.stand_ins.has("b.tif")
  expect subject(names.split(each("", "a", "thumbs")), "b.jpg") is none
}
