// Traces, and the evidence that they add up to for one absent file.
import ./names { Place }

pub table Kind | label: Str {
  link         | "dangling link"
  companion    | "companion"
  project      | "project"
  checksums    | "checksum list"
  thumbnail    | "thumbnail"
  trash        | "trash record"
  gap          | "numbering gap"
}

// What a trace has in common with its copies, and with no other trace of the same file.
pub data Fingerprint { kind: Kind, contents: Text }

// A surviving picture of the file. It's in the thumbnail cache with this position, or on the drive.
pub data Preview { cache: Size?, path: Text, bytes: Int }

// What a trace records of the file itself. `modified` is in seconds since 1970.
pub data Facts {
  size: Int? = none,
  modified: Int? = none,
  sha256: Text? = none,
  went_to: Place? = none,
}

pub data Trace {
  fingerprint: Fingerprint,
  // The path of the surviving file that holds the trace, and what it says.
  source: Text,
  says: Text,
  facts: Facts = Facts {},
  preview: Preview? = none,
}

// A trace, and the other files that hold a copy of it.
pub data Citation { trace: Trace, copies: Set<Text> = Set() }

pub type Evidence { pub readonly citations: Map<Fingerprint, Citation> }
  // There's always a trace to cite.
  claim @citations.size >= 1
  // Each is filed under its own fingerprint, so no two are copies of each other.
  claim every fingerprint, citation in @citations { citation.trace.fingerprint == fingerprint }

pub fn Evidence.new(trace: Trace) -> Evidence {
  claim result.count() == 1 and result.cites(trace)

  var citations = Map<Fingerprint, Citation>()
  citations[trace.fingerprint] = Citation { trace }
  Evidence { citations }
}

pub fn Evidence.count(self) -> Int { @citations.size }

// Whether the trace's file is named, as the one that holds it or as a copy.
pub spec fn Evidence.cites(self, trace: Trace) -> Bool {
  @citations.get(trace.fingerprint) is some(citation)
    and (citation.trace.source == trace.source or citation.copies.has(trace.source))
}

pub fn Evidence.add(edit self, trace: Trace) {
  // A copy adds nothing to the count, and any other trace adds one.
  claim @count() == (old self).count() + if (old @citations).has(trace.fingerprint) { 0 } else { 1 }

  // The new trace is cited, and so is every one that was before.
  claim @cites(trace)
  claim every earlier: Trace { not (old self).cites(earlier) or @cites(earlier) }

  edit citation = @citations.get_or_insert(trace.fingerprint, Citation { trace })
  if citation.trace.source != trace.source { citation.copies.add(trace.source) }
}

pub fn Evidence.is_only_gaps(self) -> Bool {
  claim result == every _, citation in @citations { citation.trace.fingerprint.kind is :gap }

  @citations.all((_, citation) => citation.trace.fingerprint.kind is :gap)
}

test "a trace counts once, however often it's copied or repeated" {
  original = Trace {
    fingerprint: Fingerprint { kind: :link, contents: "x" },
    source: "a",
    says: "",
  }

  var evidence = Evidence.new(original)
  for source in ["a", "b", "b"] { evidence.add(Trace { ..original, source }) }
  expect evidence.count() == 1
  expect evidence.citations[original.fingerprint].copies.keys() == ["b"]

  evidence.add(Trace { ..original, fingerprint: Fingerprint { kind: :link, contents: "y" } })
  expect evidence.count() == 2
}
