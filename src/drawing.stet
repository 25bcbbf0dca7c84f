// Draws a survey for a terminal.
import ./branches
import ./names
import ./survey { Survey }
import ./wording

pub fn draw(survey: Survey) -> Text {
  var out = ""
  add_line(edit out, survey.home)

  // What's drawn to the left of a row, for each folder above it.
  var rails = List<Str>()
  rows = branches.rows(survey.drive, survey.findings)
  for index, row in rows {
    rails.truncate(row.depth)
    start = "{rails.join("")}{if row.is_last { "└── " } else { "├── " }}{row.name}"
    rails.push(if row.is_last { "    " } else { "│   " })

    :finding(position) = row.role else {
      remark = if row.role.remark() is some(words) { "  [{words}]" } else { "" }
      add_line(edit out, "{start}/{remark}")
      continue
    }

    finding = survey.findings[position]
    has_children = rows.get(index + 1) is some(next) and next.depth > row.depth
    slash = if has_children { "/" } else { "" }
    add_line(edit out, "{start}{slash}  [{finding.verdict.label}, {wording.weight(finding)}]")

    margin = "{rails.join("")}{if has_children { "│ " } else { "  " }}"
    for place in finding.other_places {
      add_line(edit out, "{margin}? {wording.other_place(place)}")
    }

    for lead in finding.leads { add_line(edit out, "{margin}→ {wording.lead(lead)}") }
    for _, cited in finding.evidence.citations {
      add_line(edit out, "{margin}· {wording.citation(cited)}")
    }
  }

  out.add("\n{wording.totals(survey)}\n")
  for caveat in wording.caveats(survey) {
    out.add("\n{caveat.heading}\n")
    for line in caveat.lines { add_line(edit out, "  {line}") }
  }

  out
}

fn add_line(edit out: Text, line: Str) { out.add("{names.printable(line)}\n") }
