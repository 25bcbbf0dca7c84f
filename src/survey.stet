// Runs a whole survey: lists the drive, collects its traces, and judges the names that they give.
import io
import ./casefile { Casefile, Clue }
import ./drive { Drive }
import ./evidence { Fingerprint, Trace }
import ./findings { Finding }
import ./listing
import ./names { Place }

pub data Plan {
  // The absolute path of the drive's top, and those that it has had on other machines.
  home: Text,
  former_homes: List<Text> = [],
  crosses_mounts: Bool = false,
}

pub data Survey {
  home: Text,
  drive: Drive,
  // In the order of their places.
  findings: List<Finding>,
  // How many traces point off the drive, by the start of their path.
  outside: Map<Text, Int>,
}

pub fn Survey.is_complete(self) -> Bool { @drive.unread.is_empty() }

pub fn run(top: io.Folder, plan: Plan) -> Survey {
  // Nothing is declared lost, or anything else, inside a folder that couldn't be read.
  claim if succeeds {
    every finding in result.findings {
      (finding.verdict is :unknown) == result.drive.is_in_unread_folder(finding.place)
    }
  }

  // Nothing that was seen in its place is reported.
  claim if succeeds {
    every finding in result.findings { not result.drive.was_seen(finding.place) }
  }

  var drive = Drive.new(plan.home, plan.former_homes)
  listing.fill(edit drive, top, plan.crosses_mounts)

  casefile = collect(drive)
  judged = casefile.cases().filter_map(case => findings.judge(drive, case.place, case.evidence))
  Survey { home: plan.home, drive, findings: judged, outside: casefile.outside }
}

fn collect(drive: Drive) -> Casefile {
  var casefile = Casefile.new()
  for folder, contents in drive.folders {
    for name, entry in contents.entries {
      if entry is :link(target) { casefile.add(drive, link_clue(folder, name, target)) }
    }
  }

  casefile
}

fn link_clue(folder: Place, name: Str, target: Str) -> Clue {
  trace = Trace {
    fingerprint: Fingerprint { kind: :link, contents: target },
    source: names.path(names.child(folder, name)),
    says: "points to {target}",
  }

  Clue { trace, folder, path: target }
}
