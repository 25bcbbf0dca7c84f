// The sentences that the terminal's drawing and the page share. They hold names from the drive as
// they are, so each report has to escape them.
import ./evidence { Citation }
import ./findings { Finding, Verdict }
import ./leads { Lead }
import ./names
import ./survey { Survey }

pub fn weight(finding: Finding) -> Text { finding.evidence.count().with_noun("trace", "traces") }

pub fn citation(cited: Citation) -> Text {
  trace = cited.trace
  line = "{trace.fingerprint.kind.label} {trace.source}: {trace.says}"
  if cited.copies.is_empty() { return line }
  "{line} (counted once with {cited.copies.keys().join(", ")})"
}

pub fn lead(found: Lead) -> Text {
  "{found.basis.words} {names.path(found.place)}: {found.basis.reason}"
}

pub fn other_place(place: [Text]) -> Text {
  "or at {names.path(place)}, going by a copy of its trace"
}

pub fn totals(survey: Survey) -> Text {
  var parts = List<Text>()
  for verdict in Verdict.all {
    count = survey.findings.count(finding => finding.verdict == verdict)
    if count > 0 { parts.push(count.with_noun(verdict.label, verdict.plural)) }
  }

  if parts.is_empty() { "No trace of a missing file was found." } else { "{parts.join(", ")}." }
}

// Something that the survey couldn't settle, and the paths that it applies to.
pub data Caveat { heading: Text, lines: List<Text> }

pub fn caveats(survey: Survey) -> List<Caveat> {
  outside = survey.outside.entry_list().sorted_by(entry => (-entry.value, entry.key[..]))
  all = [
    Caveat {
      heading: "Folders that weren't read. Nothing in them is called lost, and files may have moved there:",
      lines: survey.drive.unread.map((place, reason) => "{names.path(place)}: {reason}"),
    },
    Caveat {
      heading: "Files that couldn't be read. They may hold more traces, or be files that moved:",
      lines: survey.unopened.map((path, reason) => "{path}: {reason}"),
    },
    Caveat {
      heading: "Paths off this drive weren't checked. If the drive used to be at one, pass it to --was-at:",
      lines: outside.map(entry => "{entry.key}: {entry.value.with_noun("trace", "traces")}"),
    },
  ]

  all.filter(caveat => not caveat.lines.is_empty())
}
