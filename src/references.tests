test "an address is decoded, and loses its query and fragment" {
  expect from_url("img/north%20map.png?v=2#top")?.path == "img/north map.png"
  expect from_url("100%.png")?.path == "100%.png"
  expect from_url("a%20b.png")?.stand_ins == ["a%20b.png"]
  expect from_url("model.usdz")?.path == "model.usdz"
}

test "an address that isn't a local file's is no reference" {
  expect from_url(
    each(
      "",
      "#top",
      "about",
      "maps/",
      "v1.2",
      "example.com",
      "https://example.com/a.png",
      "//cdn/a.png",
      "data:image/png;base64,AA.png",
      "mailto:a@b.uk",
      `{{ base }}/a.png`,
    )
  ) is none
}

test "other machines' paths become absolute" {
  expect from_path(each(`g:\maps\a.png`, "file:///G:/maps/a.png"))?.path == "/G:/maps/a.png"
  expect from_path(each("file:///Volumes/a%20b.ai", "file://localhost/Volumes/a b.ai"))?.path
    == "/Volumes/a b.ai"
  expect from_path(each(`\\nas\desk\a.png`, "smb://nas/desk/a.png")) is some(found)
    and names.split(found.path) == ["nas", "desk", "a.png"]
  expect from_path(`..\img\a.png`)?.path == "../img/a.png"
}

test "other text needs a known extension, and no blanks to fill" {
  expect from_path("./wards.gpkg|layername=wards")?.path == "./wards.gpkg"
  expect from_path("Up 5% on $3.PNG")?.path == "Up 5% on $3.PNG"
  expect from_path(each("os.path", ".png", "*.png", "f%04d.png", "$HOME/a.png", "Source: a.csv"))
    is none
}

test "a path may leave out its extension" {
  expect from_stem("fig/map", "pdf png")
    == Reference { written: "fig/map", path: "fig/map.*", stand_ins: ["map.pdf", "map.png"] }
  expect from_stem(each("intro", "intro.tex"), "tex")?.path == "intro.tex"
}
