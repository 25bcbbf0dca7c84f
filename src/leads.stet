// Compares a surviving file with what the traces record of an absent one.
import ./drive { Stamp }
import ./evidence { Facts }
import ./names { Place }

// What ties a survivor to the absent file, from the strongest to the weakest.
pub table Basis  | words: Str         | reason: Str {
  checksum       | "moved to"         | "the same SHA-256"
  trash          | "moved to"         | "the trash's own record"
  name_and_stamp | "moved to"         | "the same name, size and time"
  stamp          | "maybe renamed to" | "the only file of its size and time"
  name           | "maybe moved to"   | "the same name"
  other_contents | "probably not"     | "the same name, but other contents"
}

pub fn Basis.is_proof(self) -> Bool { self is :checksum | :trash | :name_and_stamp }

pub fn Basis.is_hint(self) -> Bool { self is :stamp | :name }

pub data Lead { place: Place, basis: Basis }

// A folder has no stamp. `has_rare_stamp` says that no other file of its type has its size and
// time, as the frames of one render may.
pub data Candidate {
  has_same_name: Bool,
  stamp: Stamp?,
  has_rare_stamp: Bool,
  sha256: Text? = none,
}

// Each of `recorded` comes from one trace, and they may describe different versions of the file.
pub fn compare(recorded: [Facts], candidate: Candidate) -> Basis? {
  // A name alone never proves a move. One trace has to record the survivor's checksum, or else both
  // its size and its time.
  spec has_checksum = candidate.sha256 is some(sum)
    and any facts in recorded { facts.sha256 == sum }
  spec has_stamp = candidate.stamp is some(stamp) and any facts in recorded {
    facts.size == stamp.size and facts.modified == stamp.modified
  }

  claim (result is some(:checksum | :name_and_stamp))
    == (has_checksum or (candidate.has_same_name and has_stamp))

  claim result is not some(:trash)

  // A file of the same name is always mentioned.
  claim if candidate.has_same_name { result is not none }

  if candidate.sha256 is some(own) and recorded.any(facts => facts.sha256 == own) {
    return :checksum
  }

  has_same_stamp = candidate.stamp is some(own)
    and recorded.any(facts => facts.size == own.size and facts.modified == own.modified)
  if not candidate.has_same_name {
    return if has_same_stamp and candidate.has_rare_stamp { :stamp } else { none }
  }

  if has_same_stamp { return :name_and_stamp }

  if candidate.sha256 is not none and recorded.any(facts => facts.sha256 is not none) {
    return :other_contents
  }

  sizes = recorded.filter_map(facts => facts.size)
  if sizes.is_empty() or (candidate.stamp is some(own) and sizes.has(own.size)) {
    :name
  } else {
    :other_contents
  }
}

test "a size and a time confirm or rule out a name, and alone they suggest a rename" {
  survivor = Candidate {
    has_same_name: true,
    stamp: Stamp { size: 5, modified: 9 },
    has_rare_stamp: true,
  }

  exact = Facts { size: 5, modified: 9 }
  expect compare([Facts { size: 4, modified: 8 }, exact], survivor) == :name_and_stamp
  expect compare([each(Facts {}, Facts { modified: 9 }, Facts { size: 5, modified: 8 })], survivor)
    == :name
  expect compare([Facts { size: 4, modified: 9 }], survivor) == :other_contents

  renamed = Candidate { ..survivor, has_same_name: false }
  expect compare([exact], renamed) == :stamp
  expect compare([exact], Candidate { ..renamed, has_rare_stamp: false }) is none
  expect compare([Facts {}], renamed) is none
}
