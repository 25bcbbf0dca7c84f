// These tests build a desk whose history they know, and check the survey against that history.
import file_details
import system { FakeDisk }
import ./names

with Fs, Disk, FileInfo, FileControl = FakeDisk.new()

table Picture | folder: Str | file: Str {
  logo        | "art"       | "logo.png"
  key         | "art/old"   | "key.png"
  coast       | "maps"      | "coast.png"
  roads       | "maps/city" | "roads.png"
}

fn Picture.path(self) -> Text { "{@folder}/{@file}" }

type Witness = link | project | companion
type Fate = kept | deleted | moved
data Story { fate: Fate, witnesses: List<Witness> }

// Leaves a trace of the picture. One that has a different `copy_number` is a copy of it.
fn leave(witness: Witness, picture: Picture, copy_number: Int) {
  // The number is spelled in letters, so that the copies don't make a series.
  letters = "{copy_number}".bytes.map(digit => digit - '0' + 'a').utf8_lossy()
  name = "{picture.name}-{letters}"
  match witness {
    :link => file_details.make_symlink(system.any_path(picture.path()), "desk/{name}")
    :project => Fs.files["desk/work/{name}.md"] = copy "![](../{picture.path()})".bytes
    :companion =>
      Fs.files["desk/{picture.path()}{if copy_number % 2 == 0 { "~" } else { ".bak" }}"] = [1]
  }
}

fn surveyed() -> Survey {
  run(io.Folder.open_to_read("desk"), [], Plan { home: "/here/desk" })
}

test "the survey tells what happened to each picture" (stories: [Story; 4], locks_maps: Bool) {
  for folder in ["work", "maps"] { io.make_folders("desk/{folder}") }

  var expected = List<Text>()
  for index, picture in Picture.all {
    story = stories[index]
    if story.fate is :kept { Fs.files["desk/{picture.path()}"] = [] }
    if story.fate is :moved { Fs.files["desk/elsewhere/{picture.file}"] = [] }
    for number, witness in story.witnesses { leave(witness, picture, number) }

    is_locked = locks_maps and picture.folder.starts_with("maps")
    traces =
      Set.of(story.witnesses.filter(witness => not (is_locked and witness is :companion))).size
    if traces > 0 and (is_locked or story.fate is not :kept) {
      verdict = if is_locked {
        "unknown"
      } else if story.fate is :moved {
        "maybe_moved"
      } else {
        "lost"
      }

      expected.push("{picture.path()} {verdict} {traces}")
    }
  }

  if locks_maps { file_details.chmod("desk/maps", 0) }

  found = surveyed().findings
  expect found.map(it => "{names.path(it.place)} {it.verdict.name} {it.evidence.count()}").sorted()
    == expected.sorted()
  for finding in found {
    for _, citation in finding.evidence.citations {
      for source in [citation.trace.source] + citation.copies.keys() {
        expect Path.inside("desk", source) is some(path) and io.exists(path)
      }
    }
  }
}

test "whichever call to the disk fails, no surviving file is called missing" {
  io.make_folders("desk/work")
  for picture in Picture.all {
    Fs.files["desk/{picture.path()}"] = []
    for witness in Witness.all { leave(witness, picture, 0) }
  }

  // The last choices come after the survey's last call.
  failing = each(0..200)
  Fs.failing_calls = [failing]
  result = surveyed() catch _ { return }
  expect result.findings.all(finding => finding.verdict is :unknown and not result.is_complete())
  if failing == 199 { expect not Fs.failing_calls.is_empty() }
}
