// Lists a survey as JSON, for a script that restores the files from a backup.
import json { Json }
import ./evidence { Kind }
import ./findings { Finding }
import ./names
import ./survey { Survey }

data Inventory is Json {
  drive: Text,
  findings: List<Item>,
  unread_folders: Map<Text, Text>,
  unread_files: Map<Text, Text>,
  traces_off_drive: Map<Text, Int>,
}

data Item {
  path: Text,
  verdict: Text,
  traces: List<ListedTrace>,
  leads: List<ListedLead>,
  other_paths: List<Text>,
}

data ListedTrace { kind: Kind, source: Text, says: Text, copies: List<Text> }
data ListedLead { path: Text, basis: Text }

pub fn encode(survey: Survey) -> Text {
  json.encode(Inventory {
    drive: survey.home,
    findings: survey.findings.map(finding => item(finding)),
    unread_folders: Map.of_pairs(
      survey.drive.unread.map((place, reason) => (names.path(place), reason))
    ),
    unread_files: survey.unopened,
    traces_off_drive: survey.outside,
  })
}

fn item(finding: Finding) -> Item {
  Item {
    path: names.path(finding.place),
    verdict: finding.verdict.name,
    traces: finding.evidence.citations.map((fingerprint, cited) => ListedTrace {
      kind: fingerprint.kind,
      source: cited.trace.source,
      says: cited.trace.says,
      copies: cited.copies.keys(),
    }),
    leads: finding.leads.map(lead => ListedLead {
      path: names.path(lead.place),
      basis: lead.basis.name,
    }),
    other_paths: finding.other_places.map(place => names.path(place)),
  }
}
