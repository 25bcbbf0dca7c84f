// Recognizes the files that programs keep beside another file, and names that file.
import ./names

// `name` is the file's likeliest name, or ends in `.*` if its extension isn't known. A file with
// one of the `stand_ins` as its name would explain the companion just as well. `is_boilerplate`
// says that unrelated companions of this kind often have the same bytes.
pub data Owner { name: Text, role: Text, stand_ins: List<Text> = [], is_boilerplate: Bool = false }

// Companions whose name holds the whole name of their file.
table Wrapper    | before: Str | after: Str | role: Str        | is_boilerplate: Bool {
  apple_double   | "._"        | ""         | "Mac metadata"   | true
  office_lock    | ".~lock."   | "#"        | "lock file"      | true
  vim_swap       | "."         | ".swp"     | "unsaved edits"  | false
  emacs_autosave | "#"         | "#"        | "unsaved edits"  | false
  tilde          | ""          | "~"        | "backup"         | false
  bak            | ""          | ".bak"     | "backup"         | false
  orig           | ""          | ".orig"    | "backup"         | false
  pp3            | ""          | ".pp3"     | "photo settings" | false
  dop            | ""          | ".dop"     | "photo settings" | false
  aux_xml        | ""          | ".aux.xml" | "map metadata"   | false
  ovr            | ""          | ".ovr"     | "map overviews"  | false
}

const photos = "jpg jpeg png tif tiff heic psd ai eps pdf svg webp gif dng cr2 cr3 crw nef nrw arw raf orf rw2 pef srw 3fr iiq"
const videos = "mp4 mov mkv webm avi m4v mpg mxf"

// Companions that replace their file's extension. `usual` is that extension, or * if it varies.
table Sibling | usual: Str | others: Str                        | role: Str {
  xmp         | "*"        | photos + " " + videos              | "metadata"
  aae         | "*"        | photos + " " + videos              | "photo edits"
  srt         | "*"        | videos                             | "subtitles"
  vtt         | "*"        | videos                             | "subtitles"
  shx         | "shp"      | ""                                 | "shape index"
  qix         | "shp"      | ""                                 | "shape index"
  prj         | "shp"      | "asc bil flt tif tiff png jpg csv" | "map projection"
  tfw         | "tif"      | "tiff"                             | "world file"
  jgw         | "jpg"      | "jpeg"                             | "world file"
  pgw         | "png"      | ""                                 | "world file"
  blend1      | "blend"    | ""                                 | "backup"
}

pub fn owner(name: Str) -> Owner? {
  for wrapper in Wrapper.all {
    inner = name.strip_prefix(wrapper.before)?.strip_suffix(wrapper.after) else continue

    // In map.bak the ending has replaced the extension, so the name isn't known.
    if wrapper.after.starts_with(".") and wrapper.before == "" and not inner.has('.') { continue }

    // Macs leave these for their own hidden files.
    if inner == "" or inner.starts_with(".") { return none }
    return Owner { name: inner, role: wrapper.role, is_boilerplate: wrapper.is_boilerplate }
  }

  (stem, extension) = names.stem_and_extension(name)
  sibling = try Sibling.from_name(extension)
  (inner_stem, inner_extension) = names.stem_and_extension(stem)
  if sibling.usual == "*" and sibling.others.words().has(inner_extension[..]) {
    return Owner { name: stem, role: sibling.role }
  }

  // Subtitles may have a language before their extension, as in clip.en.srt.
  base = if sibling is :srt | :vtt and inner_extension.size == 2 { inner_stem } else { stem }
  var stand_ins = sibling.others.words().map(other => "{stem}.{other}")
  if base != stem {
    stand_ins.append(sibling.others.words().map(other => "{base}.{other}"))
  }

  Owner { name: "{base}.{sibling.usual}", role: sibling.role, stand_ins }
}

// Returns the names that a picture or a video with this stem may have.
pub fn media_names(stem: Str) -> List<Text> {
  "{photos} {videos}".words().map(extension => "{stem}.{extension}")
}

// Returns the folder that holds the files of the companions in `folder`. A Mac's zip archive keeps
// them in a tree of their own.
pub fn owners_folder(folder: [Text]) -> List<Text> { folder.filter(name => name != "__MACOSX") }

test "a companion names its file" {
  name = each("._a.png", ".~lock.a.png#", ".a.png.swp", "a.png~", "a.png.bak", "a.png.XMP", "a.pgw")
  expect owner(name)?.name == "a.png"
}

test "a companion that drops the extension has several possible files" {
  expect owner("chart.v2.xmp") is some(found)
    and found.name == "chart.v2.*"
    and found.stand_ins.has("chart.v2.psd")
  expect owner("clip.en.srt") is some(found)
    and found.name == "clip.*"
    and found.stand_ins.has("clip.mp4")
    and found.stand_ins.has("clip.en.mp4")
}

expect owner(each("a.png", "map.bak", "~", "#", "._", "._.", "._.DS_Store", ".xmp", "..~")) is none
