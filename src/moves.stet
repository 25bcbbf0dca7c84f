// Looks for absent files elsewhere on the drive.
import ./casefile { Case }
import ./drive { Drive, Stamp }
import ./evidence { Facts }
import ./leads { Candidate, Lead }
import ./names { Place }
import ./thumbnails

// A name such as index.html may be everywhere, so only this many leads are kept for a file. The
// narrower traits make sure that the best are among them.
const max_leads = 3

// Something that an absent file and a survivor may share. Names are given by their keys.
type Trait =
  | checksum(Text)
  | name(Text)
  | name_in_folder(Text, Text)
  | name_and_size(Text, Int)
  | name_and_stamp(Text, Stamp)
  | extension_and_stamp(Text, Stamp)

data Survivor { place: Place, stamp: Stamp?, sha256: Text? }

pub type Index {
  // The first few survivors with each trait that some absent file has.
  survivors: Map<Trait, List<Survivor>>,
  // Where in the trash each file or folder went, by where it was. A name may be thrown out twice.
  trashed: Map<Place, List<Place>>,
}

// `checksum` reads a whole file. So it's called only for the namesakes of a file whose checksum is
// recorded, unless `checksums_all` is set.
pub fn Index.new(
  drive: Drive,
  cases: [Case],
  checksums_all: Bool,
  checksum: fn(Str) -> Text?,
) -> Index {
  var survivors = Map<Trait, List<Survivor>>(), checksummed = Set<Text>()
  for case in cases {
    for wanted in take traits_of_case(case) { survivors[wanted] = [] }
    if facts_of(case).any(facts => facts.sha256 is not none) {
      checksummed.extend(names_of(case).map(name => names.key(name)))
    }
  }

  for folder, listing in drive.folders {
    if names.is_machinery(folder) or thumbnails.is_store(folder) { continue }
    for name, entry in listing.entries {
      if entry is :link(_) | :other { continue }
      stamp = if entry is :file(its) { its } else { none }
      is_wanted = not checksummed.is_empty() and (checksums_all or checksummed.has(names.key(name)))
      sha256 = if stamp is not none and is_wanted {
        checksum(names.path(names.child(folder, name)))
      } else {
        none
      }

      facts = Facts { size: stamp?.size, modified: stamp?.modified, sha256 }
      for shared in traits(folder, name, facts) {
        if edit survivors.get(shared) is some(few) and few.size < max_leads {
          few.push(Survivor { place: names.child(folder, name), stamp, sha256: copy facts.sha256 })
        }
      }
    }
  }

  var trashed = Map<Place, List<Place>>()
  for case in cases {
    went_to = facts_of(case).filter_map(facts => facts.went_to)
    if not went_to.is_empty() { trashed[case.place] = went_to }
  }

  Index { survivors, trashed }
}

// Returns the survivors that the case's file may have become, with the likeliest first.
pub fn Index.leads(self, drive: Drive, case: Case) -> List<Lead> {
  keys = names_of(case).map(name => names.key(name))
  recorded = facts_of(case)

  var found = @in_trash(drive, case.place)
  for shared in traits_of_case(case) {
    few = @survivors[shared]
    for survivor in few {
      candidate = Candidate {
        has_same_name: keys.has(names.key(survivor.place[survivor.place.size - 1])),
        stamp: survivor.stamp,
        sha256: copy survivor.sha256,
        has_rare_stamp: shared is :extension_and_stamp(_, _) and few.size == 1,
      }

      if leads.compare(recorded, candidate) is some(basis) {
        found.push(Lead { place: copy survivor.place, basis })
      }
    }
  }

  found.sort_by(lead => (Int(lead.basis), -likeness(lead.place, case.place)))
  if found.first() is some(best) and best.basis.is_proof() {
    found.retain(lead => lead.basis.is_proof())
  }

  // A survivor is listed once, for its strongest reason.
  var listed = Set<Place>()
  found.retain(lead => listed.add(lead.place))
  found.truncate(max_leads)
  found
}

// Finds the file in the trash, whether it was thrown out alone or in a folder.
fn Index.in_trash(self, drive: Drive, place: [Text]) -> List<Lead> {
  var found = List<Lead>()
  for depth in 1..=place.size {
    for item in @trashed.get(place[..depth]) else continue {
      if drive.resolve(item, place[depth..].join("/")) is :inside(now)
          and drive.standing(now) is :present {
        found.push(Lead { place: now, basis: :trash })
      }
    }
  }

  found
}

// Counts the names that two places share at their ends, since a folder that moves keeps its
// insides.
fn likeness(a: [Text], b: [Text]) -> Int {
  var count = 0
  while count < min(a.size, b.size)
      and names.key(a[a.size - 1 - count]) == names.key(b[b.size - 1 - count]) {
    count += 1
  }

  count
}

fn names_of(case: Case) -> List<Text> { [case.place[case.place.size - 1]] + case.stand_ins }

fn facts_of(case: Case) -> List<Facts> {
  Set.of(case.evidence.citations.map((_, citation) => citation.trace.facts)).keys()
}

fn traits_of_case(case: Case) -> List<Trait> {
  folder = case.place[..case.place.size - 1]
  recorded = facts_of(case)
  names_of(case).flat_map(name => recorded.flat_map(facts => traits(folder, name, facts)))
}

fn traits(folder: [Text], name: Str, facts: Facts) -> List<Trait> {
  key = names.key(name)
  var all: List<Trait> = [:name(key), :name_in_folder(key, names.key(folder.last() else ""))]
  if facts.sha256 is some(sum) { all.push(:checksum(sum)) }
  if facts.size is some(bytes) {
    all.push(:name_and_size(key, bytes))
    if facts.modified is some(time) {
      stamp = Stamp { size: bytes, modified: time }
      all.push(:name_and_stamp(key, stamp))
      all.push(:extension_and_stamp(names.stem_and_extension(name).1, stamp))
    }
  }

  all
}
