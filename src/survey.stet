// Runs a whole survey: lists the drive, collects its traces, and judges the names that they give.
import io
import ./checksums
import ./collecting { Cache }
import ./drive { Drive }
import ./findings { Finding }
import ./listing
import ./moves

pub data Plan {
  // The absolute path of the drive's top, and those that it has had on other machines.
  home: Text,
  former_homes: List<Text> = [],
  crosses_mounts: Bool = false,
  checksums_all: Bool = false,
}

pub data Survey {
  home: Text,
  drive: Drive,
  // In the order of their places.
  findings: List<Finding>,
  // How many traces point off the drive, by the start of their path.
  outside: Map<Text, Int>,
  // The files that couldn't be read, each with the reason.
  unopened: Map<Text, Text>,
}

pub fn Survey.is_complete(self) -> Bool { @drive.unread.is_empty() and @unopened.is_empty() }

pub fn run(top: io.Folder, caches: [Cache], plan: Plan) -> Survey {
  // Nothing is declared lost, or anything else, inside a folder that couldn't be read.
  claim if succeeds {
    every finding in result.findings {
      (finding.verdict is :unknown) == result.drive.is_in_unread_folder(finding.place)
    }
  }

  // Nothing that was seen in its place is reported.
  claim if succeeds {
    every finding in result.findings { not result.drive.was_seen(finding.place) }
  }

  var drive = Drive.new(plan.home, plan.former_homes)
  listing.fill(edit drive, top, plan.crosses_mounts)

  var collection = collecting.collect(top, drive, caches)
  cases = collection.casefile.cases(drive)
  index = moves.Index.new(drive, cases, plan.checksums_all, path => {
    checksums.of_file(top, path, _ => {}) catch e {
      collection.unopened[path] = "{e.reason}"
      return none
    }
  })

  judged = cases.filter_map(case => findings.judge(drive, case, index.leads(drive, case)))
  Survey {
    home: plan.home,
    drive,
    findings: judged,
    outside: collection.casefile.outside,
    unopened: collection.unopened,
  }
}
