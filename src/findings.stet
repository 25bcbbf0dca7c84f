// The verdict on each absent name.
import ./casefile { Case }
import ./drive { Drive }
import ./evidence { Evidence, Preview }
import ./leads { Lead }
import ./names { Place }

pub table Verdict | label: Str    | plural: Str {
  lost            | "lost"        | "lost"
  maybe_moved     | "maybe moved" | "maybe moved"
  moved           | "moved"       | "moved"
  guess           | "guess"       | "guesses"
  unknown         | "unknown"     | "unknown"
}

// Only `judge` makes one, so every name in a report has been through it.
pub type Finding {
  pub readonly place: Place,
  pub readonly evidence: Evidence,
  pub readonly preview: Preview?,
  // The places that copies of its traces lead to instead.
  pub readonly other_places: List<Place>,
  pub readonly leads: List<Lead>,
  pub readonly verdict: Verdict,
}

// Returns none if the place isn't missing after all.
pub fn judge(drive: Drive, case: Case, leads: List<Lead>) -> Finding? {
  // A file that's there is never reported, and one that isn't always is.
  claim (result is none) == drive.was_seen(case.place)
  claim if result is some(finding) {
    finding.place == case.place and identical(finding.evidence, case.evidence)
  }

  // Inside a folder that couldn't be read, and only there, nothing is decided.
  claim if result is some(finding) {
    (finding.verdict is :unknown) == drive.is_in_unread_folder(case.place)
  }

  // Elsewhere, a name is a guess exactly when nothing but gaps speaks for it.
  claim if result is some(finding) and not drive.is_in_unread_folder(case.place) {
    (finding.verdict is :guess)
      == every _, citation in case.evidence.citations { citation.trace.fingerprint.kind is :gap }
  }

  // A file has moved only if a lead proves it, and is lost only if no lead so much as hints at it.
  claim if result is some(finding) and finding.verdict is :lost | :maybe_moved | :moved {
    (finding.verdict is :moved)
        == (any lead in leads { lead.basis is :checksum | :trash | :name_and_stamp })
      and (finding.verdict is :lost) == every lead in leads { lead.basis is :other_contents }
  }

  verdict: Verdict = match drive.standing(case.place) {
    :present => return none
    :hidden => :unknown
    :absent => if case.evidence.is_only_gaps() { :guess } else { whereabouts(leads) }
  }

  Finding {
    place: case.place,
    evidence: case.evidence,
    preview: case.preview,
    other_places: case.other_places.keys(),
    leads,
    verdict,
  }
}

fn whereabouts(leads: [Lead]) -> Verdict {
  if leads.any(lead => lead.basis.is_proof()) { return :moved }
  if leads.any(lead => lead.basis.is_hint()) { :maybe_moved } else { :lost }
}
