// Finds the references to files in a project's text.
//
// Each scanner looks only at the text around a reference, and keeps no track of nesting. So a
// damaged project still gives up its references, and a large one can be scanned in pieces.
import html
import json
import ./checksums
import ./names
import ./references { Reference, max_path_bytes }

pub table Syntax | extensions: Str {
  markup         | "svg html htm xhtml xml sla qgs kml vrt kdenlive mlt fcpxml xspf webloc"
  stylesheet     | "css scss less"
  markdown       | "md markdown rmd qmd"
  latex          | "tex"
  code           | "json jsonl ipynb gltf js mjs jsx ts py r jl do gp"
  settings       | "yaml yml toml ini cfg conf desktop url m3u m3u8 pls"
  sha256_list    | "sha256 sha256sum sha256sums"
  checksum_list  | "md5 md5sum md5sums sha1 sha1sums sha512 sha512sums b2sums checksums"
  prose          | "txt lst proj project"
}

pub fn syntax_of(name: Str) -> Syntax? {
  (stem, extension) = names.stem_and_extension(name)

  // A list of checksums may be SHA256SUMS or checksums.txt.
  if extension is "" | "txt" {
    lower = stem.lower_ascii()
    for list in [Syntax.sha256_list, Syntax.checksum_list] {
      if list.extensions.words().has(lower[..]) { return list }
    }
  }

  Syntax.all.first_where(syntax => syntax.extensions.words().has(extension[..]))
}

pub fn scan(syntax: Syntax, text: Str) -> List<Reference> {
  match syntax {
    :markup => in_attributes(text) + in_elements(text) + in_styles(text) + in_scripts(text)
    :stylesheet => in_styles(text)
    :markdown => in_markdown(text) + in_attributes(text)
    :latex => in_latex(text)
    :code => in_quotes(text)
    :sha256_list | :checksum_list =>
      text.lines().filter_map(line => checksums.read_line(line, syntax is :sha256_list))
    :settings | :prose => text.lines().flat_map(line => in_line(line, syntax))
  }
}

const quotes = ascii_set("\"'")
const blanks = ascii_set(" \t")
const tag_end = ascii_set(" \t\r\n>")
const word_bytes = ascii_set_where(c => c is 'a'..='z' | 'A'..='Z' | '0'..='9')
const key_ends = ascii_set(" \t:=(\"'")

// Returns where each `marker` in the text ends.
fn ends_of(text: Str, marker: Str) -> List<Size> {
  var ends = List<Size>(), at = 0
  while text[at..].find_bytes(marker) is some(offset) {
    at += offset + marker.size
    ends.push(at)
  }

  ends
}

// Returns the text from `at` on, as far as a path could reach.
fn ahead(text: Str, at: Int) -> Str { text[at..].first_bytes(max_path_bytes + 2) }

// Returns the text between the quotes that `text` starts with.
fn quoted(text: Str) -> Str? {
  quote = try text.get(0)
  if not quotes.has(quote) { return none }
  text[1..1 + try text[1..].bytes.find(quote)]
}

// Returns the end of `text` that has only bytes from `set`.
fn trailing(text: Str, set: AsciiSet) -> Str {
  var start = text.size
  while start > 0 and set.has(text[start - 1]) { start -= 1 }
  text[start..]
}

// Returns the last word before a value, in lowercase. That's `href` in `xlink:href="`.
fn key_before(text: Str) -> Text {
  near = text.last_bytes(80)
  trailing(near[..near.size - trailing(near, key_ends).size], word_bytes).lower_ascii()
}

// Whether a value with this key is for people to read. It may mention a file without being its
// path.
fn is_caption(key: Str) -> Bool {
  key is "alt" | "title" | "label" | "caption" | "description" | "text" | "note" | "todo"
    | "comment" | "message" | "help" | "print" | "log" | "error"
}

fn holds_path(key: Str) -> Bool {
  key is "absref" | "pfile" | "file" | "filename" | "filepath" | "path" | "pathurl" | "source"
    | "datasource" | "sourcefilename" | "resource" | "property" | "location" | "href" | "data"
}

fn in_attributes(text: Str) -> List<Reference> {
  var found = List<Reference>()
  for at in ends_of(text, "=") {
    rest = ahead(text, text.skip(at, blanks))
    key = key_before(text[..at])
    value = quoted(rest) else {
      // HTML lets a value go without quotes.
      if key is "href" | "src" and rest.find_in(tag_end) is some(end) {
        add(edit found, references.from_path(rest[..end]))
      }

      continue
    }

    if key is "href" | "src" | "poster" {
      add(edit found, references.from_url(html.unescape_attribute(value)))
    } else if key == "srcset" and not value.contains("data:") {
      for choice in value.split(',') {
        add(edit found, references.from_url(html.unescape_attribute(choice.trim().cut(' ').0)))
      }
    } else if holds_path(key) or (value.has('/') and not is_caption(key)) {
      add(edit found, references.from_path(html.unescape_attribute(value)))
    }
  }

  found
}

// Finds such as <datasource>wards.shp</datasource>.
fn in_elements(text: Str) -> List<Reference> {
  ends_of(text, "</").filter_map(at => {
    (name, some(_)) = text[at..].first_bytes(80).cut('>') else return none
    if not holds_path(key_before(name)) { return none }
    references.from_path(
      html.unescape(try text[..at - 2].last_bytes(max_path_bytes).cut_last('>').1)
    )
  })
}

fn in_styles(text: Str) -> List<Reference> {
  urls = ends_of(text, "url(").filter_map(at => {
    rest = ahead(text, text.skip(at, blanks))
    if quoted(rest) is some(address) { return references.from_url(address) }
    (address, some(_)) = rest.cut(')') else return none
    references.from_url(html.unescape(address).trim_chars(quotes))
  })

  urls
    + ends_of(text, "@import ").filter_map(at => references.from_url(try quoted(ahead(text, at))))
}

fn in_scripts(text: Str) -> List<Reference> {
  text.split_text("<script")
    .list()[1..]
    .flat_map(rest => { in_quotes(rest.cut('>').1?.cut_text("</script").0 else "") })
}

// Finds [words](path "title"), [words](<path>) and [id]: path.
fn in_markdown(text: Str) -> List<Reference> {
  (ends_of(text, "](") + ends_of(text, "]: ")).filter_map(at => {
    rest = ahead(text, at).cut('\n').0.trim()
    if rest.strip_prefix("<") is some(bracketed) {
      return references.from_url(bracketed.cut('>').0)
    }

    var depth = 0, end = 0
    while end < rest.size and (rest[end] != ')' or depth > 0) {
      if rest[end] == '(' { depth += 1 } else if rest[end] == ')' { depth -= 1 }
      end += 1
    }

    address = rest[..end].cut_text(" \"").0

    // A footnote looks like a definition, but is a sentence.
    if text[at - 1] == ' ' and address.has(' ') { none } else { references.from_url(address) }
  })
}

table Inclusion   | extensions: Str {
  includegraphics | "pdf png jpg jpeg eps"
  includepdf      | "pdf"
  includesvg      | "svg"
  include         | "tex"
  input           | "tex"
}

fn in_latex(text: Str) -> List<Reference> {
  ends_of(text, "\\in").filter_map(at => {
    rest = ahead(text, at - 2)
    command_end = rest.skip(0, word_bytes)
    inclusion = try Inclusion.from_name(rest[..command_end])
    arguments = rest[command_end..].trim_prefix("*")
    braced = if arguments.starts_with("[") { try arguments.cut(']').1 } else { arguments }
    (path, some(_)) = (try braced.trim_start().strip_prefix("\{")).cut('}') else return none
    if path.has('\\') { none } else { references.from_stem(path, inclusion.extensions) }
  })
}

// Finds quoted paths by their ends, so that an apostrophe elsewhere can't put it out of step.
fn in_quotes(text: Str) -> List<Reference> {
  (ends_of(text, "\"") + ends_of(text, "'")).filter_map(after => {
    // A notebook has code inside JSON, where the quotes are escaped.
    before = text[..after - 1].last_bytes(max_path_bytes).trim_suffix("\\")
    extension = trailing(before, word_bytes)
    if not before[..before.size - extension.size].ends_with(".") { return none }

    open = try before.bytes.find_last(text[after - 1])
    (lead, value) = (before[..open], before[open + 1..])
    is_fragment = lead.trim_end().ends_with("+")
    if is_fragment or is_caption(key_before(lead)) { return none }
    references.from_path(unescaped(value))
  })
}

// A Windows path in a raw string, such as maps\new.png, only looks as if it had escapes.
fn unescaped(value: Str) -> Text {
  if not value.has('\\') or (value.starts_with("\\\\") and value.get(2) != '\\') { return value }
  decoded = json.try_decode<Text>("\"{value}\"") else return value
  if decoded.bytes.any(byte => byte < ' ') { value } else { decoded }
}

// Finds a path that's a whole line, an item of a list, a key's value, or a word with a slash.
fn in_line(line: Str, syntax: Syntax) -> List<Reference> {
  if line.trim_start().starts_with("#") { return [] }
  in_quote_marks = in_quotes(line)
  if not in_quote_marks.is_empty() { return in_quote_marks }

  item = line.cut_text(" #").0.trim().trim_prefix("- ")
  (key, value) = key_and_value(item) else ("", item)
  if is_caption(key.lower_ascii()) { return [] }

  is_sentence = syntax is :prose and key == "" and value.has(' ') and not value.cut(' ').0.has('/')
  if not is_sentence and references.from_path(value) is some(whole) { return [whole] }
  value.words().filter(word => word.has('/')).filter_map(word => {
    references.from_path(word.trim_chars(punctuation).trim_suffix("."))
  })
}

const punctuation = ascii_set("()[],;\"'`")
const key_bytes = ascii_set_where(c => c is 'a'..='z' | 'A'..='Z' | '0'..='9' | '_' | '-' | '.')

fn key_and_value(item: Str) -> (Str, Str)? {
  key_end = item.skip(0, key_bytes)
  rest = item[key_end..].trim_start()
  (item[..key_end], (try (rest.strip_prefix("=") else rest.strip_prefix(": "))).trim())
}

fn add(edit found: List<Reference>, take reference: Reference?) {
  if take reference is some(value) { found.push(value) }
}
