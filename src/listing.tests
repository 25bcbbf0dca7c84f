import system { FakeDisk }

with Fs, Disk, FileInfo, FileControl = FakeDisk.new()

fn listed(crosses_mounts: Bool = false) -> Drive {
  var drive = Drive.new("/here/desk", [])
  fill(edit drive, io.Folder.open_to_read("desk"), crosses_mounts)
  drive
}

test "files, folders and links are listed, and no link is followed" {
  Fs.files["desk/maps/key.png"] = [1, 2, 3]
  Fs.files["elsewhere/secret.txt"] = []
  file_details.make_symlink("../elsewhere", "desk/away")
  drive = listed()
  expect drive.entry(["maps"]) is some(:folder)
  expect drive.entry(["maps", "key.png"]) is some(:file(Stamp { size: 3, .. }))
  expect drive.entry(["away"]) is some(:link("../elsewhere"))
  expect drive.entry(["away", "secret.txt"]) is none
  expect drive.unread.is_empty()
}

test "a folder that can't be listed or searched is unread, and the rest is still listed" {
  Fs.files["desk/locked/deep/a.png"] = []
  Fs.files["desk/open/b.png"] = []
  file_details.chmod("desk/locked", each(0o000, 0o100, 0o400))
  drive = listed()
  expect drive.unread.get(["locked"]) == "access is denied"
  expect drive.standing(["locked"]) == :present
  expect drive.standing(["locked", "deep", "a.png"]) == :hidden
  expect drive.standing(["open", "b.png"]) == :present
}

test "another disk is entered only on request" {
  Fs.files["desk/nas/a.png"] = []
  Fs.mount("desk/nas")
  expect listed().standing(["nas", "a.png"]) == :hidden
  expect listed(crosses_mounts: true).standing(["nas", "a.png"]) == :present
}
