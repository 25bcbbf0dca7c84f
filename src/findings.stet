// The verdict on each absent name.
import ./drive { Drive }
import ./evidence { Evidence }
import ./names { Place }

pub table Verdict | label: Str | plural: Str {
  lost            | "lost"     | "lost"
  guess           | "guess"    | "guesses"
  unknown         | "unknown"  | "unknown"
}

// Only `judge` makes one, so every name in a report has been through it.
pub type Finding {
  pub readonly place: Place,
  pub readonly evidence: Evidence,
  pub readonly verdict: Verdict,
}

// Returns none if the place isn't missing after all.
pub fn judge(drive: Drive, place: Place, evidence: Evidence) -> Finding? {
  // A file that's there is never reported, and one that isn't always is.
  claim (result is none) == drive.was_seen(place)
  claim if result is some(finding) {
    finding.place == place and identical(finding.evidence, evidence)
  }

  // Inside a folder that couldn't be read, and only there, nothing is decided.
  claim if result is some(finding) {
    (finding.verdict is :unknown) == drive.is_in_unread_folder(place)
  }

  // Elsewhere, a name is a guess exactly when nothing but gaps speaks for it.
  claim if result is some(finding) and not drive.is_in_unread_folder(place) {
    (finding.verdict is :guess)
      == every _, citation in evidence.citations { citation.trace.fingerprint.kind is :gap }
  }

  verdict: Verdict = match drive.standing(place) {
    :present => return none
    :hidden => :unknown
    :absent => if evidence.is_only_gaps() { :guess } else { :lost }
  }

  Finding { place, evidence, verdict }
}
