// Draws a survey as one web page, with its previews inside it, so that it can be passed around.
import codec
import io
import markup
import ./branches { Row }
import ./evidence { Preview }
import ./findings { Finding }
import ./names { printable }
import ./survey { Survey }
import ./wording

const style: Html = embed "style.html"

// The page is written a row at a time, so only one preview is in memory at once.
pub fn write(survey: Survey, load: fn(Preview) -> List<u8>?, add: fn([u8]) fails io.Error) {
  add(header(survey).text())

  // What's drawn to the left of a row, for each folder above it.
  var rails = List<Html>()
  for row in branches.rows(survey.drive, survey.findings) {
    rails.truncate(row.depth)
    body = if row.role is :finding(position) {
      card(row, survey.findings[position], load)
    } else {
      folder(row)
    }

    line: Html = "<div class='row'>{rails}<i class='{if row.is_last { "end" } else { "fork" }}'></i>{body}</div>\n"
    add(line.text())
    rails.push(if row.is_last { "<i></i>" } else { "<i class='rail'></i>" })
  }

  for caveat in wording.caveats(survey) {
    section: Html =
      "<h2>{caveat.heading}</h2><ul>{caveat.lines.map(text => item("caveat", text))}</ul>\n"
    add(section.text())
  }
}

fn header(survey: Survey) -> Html {
  home = printable(survey.home)
  """
    <!doctype html>
    <meta charset="utf-8">
    <meta name="viewport" content="width=device-width, initial-scale=1">
    <title>What used to be in {home}</title>
    {style}
    <header>
      <h1>What used to be here</h1>
      <p>{wording.totals(survey)}</p>
      <p class="key">A lost file is named by a trace and wasn't found. A guess rests only on a gap in the numbering. An unknown one is in a folder that couldn't be read.</p>
    </header>
    <div class="name">{home}</div>

    """
}

fn folder(row: Row) -> Html {
  classes = if row.role is :missing_folder { "folder missing" } else { "folder" }
  "<div class='{classes}'><span class='name'>{printable(row.name)}/</span> <span class='remark'>{row.role.remark() else ""}</span></div>"
}

fn card(row: Row, finding: Finding, load: fn(Preview) -> List<u8>?) -> Html {
  items = finding.leads.map(lead => item("lead", wording.lead(lead)))
    + finding.other_places.map(place => item("lead", wording.other_place(place)))
    + finding.evidence.citations.map((_, cited) => item("trace", wording.citation(cited)))
  image: Html = if finding.preview is some(preview) {
    picture(preview, load(preview) else [])
  } else {
    ""
  }

  """
    <div class="card {finding.verdict.name}"><div>
      <span class="name">{printable(row.name)}</span>
      <span class="verdict">{finding.verdict.label}</span>
      <span class="remark">{wording.weight(finding)}</span>
      <ul>{items}</ul>
    </div>{image}</div>
    """
}

fn item(class: Str, text: Str) -> Html { "<li class='{class}'>{printable(text)}</li>" }

fn picture(preview: Preview, bytes: [u8]) -> Html {
  path = printable(preview.path)
  if format_of(bytes) is some(format)
      and Url.picture("data:image/{format};base64,{codec.base64(bytes)}") is some(source) {
    "<img src='{source}' alt='A surviving preview' title='{path}'>"
  } else {
    "<span class='remark'>The preview {path} couldn't be shown.</span>"
  }
}

fn format_of(bytes: [u8]) -> Str? {
  match bytes {
    [0x89, 'P', 'N', 'G', ..] => "png"
    [0xff, 0xd8, ..] => "jpeg"
    ['G', 'I', 'F', ..] => "gif"
    ['R', 'I', 'F', 'F', ..] => "webp"
    else => none
  }
}
