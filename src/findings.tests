import ./evidence { Fingerprint, Kind, Trace }

fn verdict_on(path: Str, kinds: [Kind]) -> Verdict? {
  var drive = Drive.new("/desk", [])
  drive.add([], "locked", :folder)
  drive.mark_unread(["locked"], "access is denied")

  traces = kinds.map(kind => Trace {
    fingerprint: Fingerprint { kind, contents: "" },
    source: "a",
    says: "",
  })

  var evidence = Evidence.new(traces[0])
  for trace in traces[1..] { evidence.add(trace) }
  judge(drive, Case { place: names.split(path), stand_ins: [], evidence }, [])?.verdict
}

expect verdict_on("a.png", [:link]) == :lost
expect verdict_on("a.png", [:gap]) == :guess
expect verdict_on("a.png", [:gap, :link]) == :lost
expect verdict_on("locked/deep/a.png", [:link]) == :unknown
expect verdict_on("locked", [:link]) is none
