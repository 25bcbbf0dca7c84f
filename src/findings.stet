// The verdict on each absent name.
import ./casefile { Case }
import ./drive { Drive }
import ./evidence { Evidence, Preview }
import ./names { Place }

pub table Verdict | label: Str | plural: Str {
  lost            | "lost"     | "lost"
  guess           | "guess"    | "guesses"
  unknown         | "unknown"  | "unknown"
}

// Only `judge` makes one, so every name in a report has been through it.
pub type Finding {
  pub readonly place: Place,
  pub readonly evidence: Evidence,
  pub readonly preview: Preview?,
  pub readonly verdict: Verdict,
}

// Returns none if the place isn't missing after all.
pub fn judge(drive: Drive, case: Case) -> Finding? {
  // A file that's there is never reported, and one that isn't always is.
  claim (result is none) == drive.was_seen(case.place)
  claim if result is some(finding) {
    finding.place == case.place and identical(finding.evidence, case.evidence)
  }

  // Inside a folder that couldn't be read, and only there, nothing is decided.
  claim if result is some(finding) {
    (finding.verdict is :unknown) == drive.is_in_unread_folder(case.place)
  }

  // Elsewhere, a name is a guess exactly when nothing but gaps speaks for it.
  claim if result is some(finding) and not drive.is_in_unread_folder(case.place) {
    (finding.verdict is :guess)
      == every _, citation in case.evidence.citations { citation.trace.fingerprint.kind is :gap }
  }

  verdict: Verdict = match drive.standing(case.place) {
    :present => return none
    :hidden => :unknown
    :absent => if case.evidence.is_only_gaps() { :guess } else { :lost }
  }

  Finding { place: case.place, evidence: case.evidence, preview: case.preview, verdict }
}
