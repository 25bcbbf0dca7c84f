import ./evidence { Evidence, Fingerprint, Trace }

// Each survivor is a path and a size. All were modified at time 1.
fn leads_for(path: Str, facts: Facts, survivors: [(Text, Int)]) -> List<Text> {
  var drive = Drive.new("/desk", [])
  for (survivor, size) in survivors {
    place = names.split(survivor)
    drive.add(copy place[..place.size - 1], place[place.size - 1], :file(Stamp {
      size,
      modified: 1,
    }))
  }

  trace = Trace {
    fingerprint: Fingerprint { kind: :thumbnail, contents: "" },
    source: "t",
    says: "",
    facts,
  }

  case = Case { place: names.split(path), stand_ins: [], evidence: Evidence.new(trace) }
  Index
    .new(drive, [case], false, _ => none)
    .leads(drive, case)
    .map(lead => "{lead.basis.name} {names.path(lead.place)}")
}

test "the best lead is found behind any number of namesakes" {
  crowd = List.filled_by(20, index => ("d{index}/a.png", 1))
  expect leads_for("maps/a.png", Facts {}, crowd + [("old/Maps/A.png", 1)])
    == ["name old/Maps/A.png", "name d0/a.png", "name d1/a.png"]
  expect leads_for("a.png", Facts { size: 7, modified: 1 }, crowd + [("z/a.png", 7)])
    == ["name_and_stamp z/a.png"]
  expect leads_for("a.png", Facts { size: 7, modified: 2 }, crowd + [("z/a.png", 7)])[0]
    == "name z/a.png"
}

test "a rename is suggested only if one file fits" {
  facts = Facts { size: 7, modified: 1 }
  expect leads_for("a.png", facts, [("b.png", 7), ("c.csv", 7)]) == ["stamp b.png"]
  expect leads_for("a.png", facts, [("b.png", 7), ("c.png", 7)]).is_empty()
}

test "a file isn't mistaken for its own thumbnail" {
  expect leads_for("a.png", Facts {}, [(".thumbs/a.png", 1)]).is_empty()
}
