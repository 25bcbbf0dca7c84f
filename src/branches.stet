// Lays the findings out as a tree, with the folders that lead to them.
import ./drive { Drive }
import ./findings { Finding }

// What a row's name is. A finding is given by its position among the findings.
pub type Role = surviving_folder | unread_folder | unseen_folder | missing_folder | finding(Size)

// `depth` is 0 for a name in the drive's top. `is_last` says that no later row has the same parent.
pub data Row { depth: Size, name: Text, role: Role, is_last: Bool = false }

// Returns what to say of a folder that's drawn only because there are findings in it.
pub fn Role.remark(self) -> Str? {
  match self {
    :surviving_folder | :finding(_) => none
    :unread_folder => "couldn't be read"
    :unseen_folder => "unknown folder"
    :missing_folder => "missing folder, named by the traces below"
  }
}

// Returns the rows from top to bottom. The findings have to be in the order of their places.
pub fn rows(drive: Drive, findings: [Finding]) -> List<Row> {
  var all = List<Row>()
  for index, finding in findings {
    place = finding.place[..]
    drawn = if index == 0 { 0 } else { shared_depth(findings[index - 1].place, place) }
    for depth in drawn..place.size {
      is_folder = depth < place.size - 1
      role: Role = if is_folder { folder_role(drive, place[..depth + 1]) } else { :finding(index) }
      all.push(Row { depth, name: place[depth], role })
    }
  }

  // Going up from the bottom, this holds whether a later sibling has been passed at each depth.
  var has_sibling = List<Bool>()
  for index in reverse 0..all.size {
    edit row = all[index]
    has_sibling.truncate(row.depth + 1)
    has_sibling.grow_to(row.depth + 1, false)
    row.is_last = not replace(edit has_sibling[row.depth], true)
  }

  all
}

fn folder_role(drive: Drive, place: [Text]) -> Role {
  // No folder is drawn as missing inside one that couldn't be read.
  claim (result is :missing_folder)
    == (not drive.was_seen(place) and not drive.is_in_unread_folder(place))

  match drive.standing(place) {
    :present => if drive.unread.has(place) { :unread_folder } else { :surviving_folder }
    :hidden => :unseen_folder
    :absent => :missing_folder
  }
}

fn shared_depth(a: [Text], b: [Text]) -> Size {
  var depth = 0
  while depth < a.size and depth < b.size and a[depth] == b[depth] { depth += 1 }
  depth
}
