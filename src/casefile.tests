import ./drive { Stamp }
import ./evidence { Fingerprint }

data Clue { target: Target, trace: Trace }

fn clue(source: Str, path: Str, contents: Str, stand_ins: List<Text> = []) -> Clue {
  place = names.split(source)
  trace = Trace { fingerprint: Fingerprint { kind: :link, contents }, source, says: path }
  Clue { trace, target: Target { folder: copy place[..place.size - 1], path, stand_ins } }
}

fn sample_drive() -> Drive {
  var drive = Drive.new("/mnt/desk", [])
  for folder in ["maps", "Art", "art"] { drive.add([], folder, :folder) }
  drive.add(["maps"], "key.png", :file(Stamp { size: 1, modified: 0 }))
  drive.add(["maps"], "img", :folder)
  drive.add(["art"], "locked", :folder)
  drive.mark_unread(["art", "locked"], "access is denied")
  drive
}

fn filed(clues: [Clue]) -> Casefile {
  drive = sample_drive()
  var casefile = Casefile.new()
  for each_clue in clues { casefile.add(drive, each_clue.target, each_clue.trace) }
  casefile
}

// Returns each case's path, and how many traces count for it.
fn tally(clues: [Clue]) -> List<Text> {
  filed(clues).cases(sample_drive()).map(case => "{names.path(case.place)} {case.evidence.count()}")
}

test "traces merge when they lead to the same place, however they spell it" {
  expect tally([
    clue("a", "maps/old/caf\u{e9}.png", "1"),
    clue("maps/b", "Old/Cafe\u{301}.PNG", "2"),
    clue("maps/c", "/mnt/desk/maps/../maps/old/caf\u{e9}.png", "3"),
    clue("d", "caf\u{e9}.png", "4"),
  ]) == ["caf\u{e9}.png 1", "maps/old/caf\u{e9}.png 3"]
}

test "surviving folders that differ only in case are kept apart" {
  expect tally([clue("a", "Art/x.png", "1"), clue("b", "art/x.png", "2")])
    == ["Art/x.png 1", "art/x.png 1"]
}

test "a trace of a surviving file, or of one off the drive, opens no case" {
  casefile = filed([clue("a", "maps/key.png", "1"), clue("b", "/Volumes/Desk/maps/x.png", "2")])
  expect casefile.cases(sample_drive()).is_empty()
  expect casefile.outside == Map.of_pairs([("/Volumes/Desk", 1)])
}

test "a trace without an extension joins one that has it, or is explained by a survivor" {
  vague = clue("a", "photo.*", "1", ["photo.jpg", "photo.nef"])
  expect tally([vague]) == ["photo.* 1"]
  expect tally([vague, clue("b", "Photo.NEF", "2")]) == ["Photo.NEF 2"]
  expect tally([vague, clue("b", "photo.csv", "2")]) == ["photo.* 1", "photo.csv 1"]
  expect tally([clue("a", "maps/KEY.*", "1", ["KEY.png"])]).is_empty()
}

test "copies in different folders give one name, where the most of its path survives" {
  copied = [clue("art/p", "img/x.png", "1"), clue("maps/p", "img/x.png", "1")]
  expect tally(copied) == ["maps/img/x.png 1"]
  expect filed(copied).cases(sample_drive())[0].other_places.keys()
    == [names.split("art/img/x.png")]

  // Other traces outweigh that, and can show that both files were real.
  in_art = clue("q", "art/img/x.png", "2")
  expect tally(copied + [in_art]) == ["art/img/x.png 2"]
  expect tally(copied + [in_art, clue("r", "maps/img/x.png", "3")])
    == ["art/img/x.png 2", "maps/img/x.png 2"]
}

test "a copy that leads into an unread folder isn't listed with a lost file" {
  expect tally([clue("art/p", "locked/x.png", "1"), clue("maps/p", "locked/x.png", "1")])
    == ["art/locked/x.png 1", "maps/locked/x.png 1"]
}
