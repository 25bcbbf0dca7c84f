// Decides whether a piece of a project's text names a file, and turns it into a Linux path.
import system
import ./names

// `written` is the text as the project has it. `stand_ins` are other names that it could mean.
pub data Reference { written: Text, path: Text, stand_ins: List<Text> = [], sha256: Text? = none }

// Linux takes no longer path.
pub const max_path_bytes = 4096

const unlikely = ascii_set_where(c => c < 32 or c is '{' | '}' | '<' | '>' | '*' | '"' | '`')
const digits = ascii_set("0123456789")

const known_extensions: Set<Text> = Set.of(
  """
    png jpg jpeg gif webp avif tif tiff bmp heic exr tga ico dng cr2 cr3 nef arw raf
    svg svgz ai eps pdf psd psb xcf kra indd idml sla afdesign afphoto afpub sketch fig cdr dxf dwg
    aep prproj kdenlive blend c4d obj fbx glb gltf stl
    mp4 mov mkv webm avi m4v mxf mp3 wav aif aiff flac ogg m4a srt vtt
    csv tsv xls xlsx ods json geojson topojson xml yaml yml parquet sqlite rds rdata sav dta nc
    shp gpkg kml kmz gpx qgs qgz qml mbtiles asc
    doc docx odt rtf ppt pptx odp txt md tex bib html htm css ttf otf woff woff2 icc ase zip
    """.words()
    .map(word => Text(word))
)

// Reads an address, as in an href. Its place in the project shows that it's a file's, so any
// extension will do.
pub fn from_url(written: Str) -> Reference? {
  address = written.trim().cut('#').0.cut('?').0
  path = try local_path(decode(address))
  extension = try extension_of(path)
  if extension is "com" | "org" | "net" { return none }

  // Some programs don't escape a % in a name.
  literal = last_name(address)
  Reference { written, path, stand_ins: if literal.has('%') { [literal] } else { [] } }
}

// Reads text that may be a path. Only a well-known extension tells it from other text.
pub fn from_path(written: Str) -> Reference? {
  text = written.trim().cut('|').0  // QGIS puts a layer's options after a bar.
  if text.starts_with("file:") or text.contains("://") { return from_url(text) }

  path = try local_path(text)
  if not known_extensions.has(try extension_of(path)) { return none }
  Reference { written, path }
}

// Reads a path whose extension may be left out, in favor of one of `extensions`.
pub fn from_stem(written: Str, extensions: Str) -> Reference? {
  if from_path(written) is some(whole) { return whole }

  stem = try local_path(written.trim())
  stand_ins = extensions.words().map(extension => "{last_name(stem)}.{extension}")
  ending = if stand_ins.size == 1 { extensions } else { "*" }
  Reference { written, path: "{stem}.{ending}", stand_ins }
}

// Returns the path with Linux's slashes, or none if it's on the web or is only a pattern for paths.
fn local_path(text: Str) -> Text? {
  if text == "" or text.size > max_path_bytes or is_pattern(text) { return none }
  if text.starts_with("//") { none } else { linux_path(text) }
}

// Another machine's path becomes an absolute one that begins with its drive letter or its server,
// as in /G:/maps or /nas/desk. Returns none for an address that isn't a file's.
pub fn linux_path(text: Str) -> Text? {
  path = text.replace("\\", "/")
  (scheme, some(rest)) = path.cut(':') else return path
  if scheme.has('/') { return path }
  if scheme.size == 1 { return "/{scheme.upper_ascii()}:{rest}" }
  if scheme.lower_ascii() is not "file" | "smb" | "afp" { return none }

  below = rest.strip_prefix("//") else return rest
  local = below.trim_prefix("localhost/").trim_prefix("/")
  if local.get(1) == ':' { linux_path(local) } else { "/{local}" }
}

// Whether the text has a blank that a program fills in, or a character that no path would have.
fn is_pattern(text: Str) -> Bool {
  if text.find_in(unlikely) is not none or text.contains("$(") { return true }
  if text[0] is '$' | '~' | '#' { return true }

  // This finds %s and %04d.
  text.bytes.split('%')
    .list()[1..]
    .any(after => after.get(after.skip(0, digits)) is some('d' | 's'))
}

pub fn decode(address: Str) -> Text {
  system.decode_file_name(address.bytes.percent_decode() else return address)
}

fn last_name(path: Str) -> Str { path.cut_last('/').1 else path }

fn extension_of(path: Str) -> Text? {
  (_, extension) = names.stem_and_extension(last_name(path))
  is_word = extension.bytes.all(byte => byte.is_letter() or byte.is_digit())
  if is_word and extension.bytes.any(byte => byte.is_letter()) { extension } else { none }
}
