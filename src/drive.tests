fn sample() -> Drive {
  var drive = Drive.new("/mnt/desk", ["/Volumes/Desk"])
  drive.add([], "Maps", :folder)
  drive.add([], "locked", :folder)
  drive.add([], "shortcut", :link("Maps/2024"))
  drive.add([], "loop", :link("loop"))
  drive.add([], "away", :link("/srv/other"))
  drive.add(["Maps"], "2024", :folder)
  drive.add(["Maps"], "key.png", :file(Stamp { size: 1, modified: 0 }))
  drive.mark_unread(["locked"], "permission denied")
  drive
}

fn leads_to(folder: Str, path: Str) -> Text {
  match sample().resolve(names.split(folder), path) {
    :inside(place) => names.path(place)
    :outside(absolute) => "/{absolute.join("/")}"
    :nowhere => "nowhere"
  }
}

test "a place is present, absent, or hidden in a folder that couldn't be read" {
  drive = sample()
  expect drive.standing(names.split(each("", "Maps/key.png", "locked"))) == :present
  expect drive.standing(names.split(each("gone", "Maps/gone/a.png", "locked2/a"))) == :absent
  expect drive.standing(names.split(each("locked/a.png", "locked/deep/er/a.png"))) == :hidden
}

test "a relative path starts at its folder, and carries on through what's missing" {
  expect leads_to("Maps", "./gone/a.png") == "Maps/gone/a.png"
  expect leads_to("Maps/2024", "../gone/../key.png") == "Maps/key.png"
  expect leads_to("Maps", "../../desk/a.png") == "a.png"
  expect leads_to("Maps", "../../other/a.png") == "/mnt/other/a.png"
  expect leads_to("", "../../../../a.png") == "/a.png"
}

test "an absolute path is on the drive only below one of its homes" {
  expect leads_to("Maps", each("/mnt/desk/a", "/Volumes/Desk/a", "/mnt/x/../desk/a")) == "a"
  expect leads_to("Maps", "/mnt/desk2/a") == "/mnt/desk2/a"
  expect Drive.new("/mnt/desk", ["/"]).resolve([], each("/mnt/desk/a", "/a")) == :inside(["a"])
  expect Drive.new("/", []).resolve([], "../a") == :inside(["a"])
}

test "links on the way are followed before .. is applied" {
  expect leads_to("", "shortcut/a.png") == "Maps/2024/a.png"
  expect leads_to("", "shortcut/../a.png") == "Maps/a.png"
  expect leads_to("", "away/a.png") == "/srv/other/a.png"
  expect leads_to("", each("loop", "loop/a.png", "Maps/key.png/a.png")) == "nowhere"
}

test "a folder is found by another spelling, so that an unread one still hides its files" {
  expect leads_to("", "MAPS/Gone.png") == "Maps/Gone.png"
  expect leads_to("", "Locked/a.png") == "locked/a.png"
}
