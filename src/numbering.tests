fn guessed(surviving: Str) -> Text {
  gaps(surviving.words().map(name => Text(name))).map(gap => gap.name).join(" ")
}

test "a gap is named with its neighbors, and padded as they are" {
  expect gaps(["f010.png", "f008.png"])
    == [Gap { name: "f009.png", before: "f008.png", after: "f010.png" }]
  expect guessed("p9 p11") == "p10"
  expect guessed("01_map_v2.ai 03_map_v2.ai 03_map_v4.ai") == "02_map_v2.ai 03_map_v3.ai"
  expect guessed("part.001 part.003") == "part.002"
}

test "a series may count in steps" {
  expect guessed("vote-2012.csv vote-2016.csv vote-2024.csv") == "vote-2020.csv"
  expect guessed("a1 a3 a5") == "a2 a4"
}

test "nothing is guessed past the ends, across a long hole or between different series" {
  expect guessed(
    each(
      "",
      "a2 a3 a4",
      "a1 a02 a2 a3",
      "IMG_0012.jpg IMG_0013.jpg IMG_0950.jpg",
      "a1.png a3.jpg b3.png",
      "clip.mp2 clip.mp4",
      "20240130.csv 20240131.csv 20240201.csv",
      "1 999999999999999999 1000000000000000001 1000000000000000003",
    )
  ) == ""
}

type Page = Int where 0 <= it < 24

test "every single hole is guessed, no survivor is, and guesses are bounded" (pages: List<Page>) {
  surviving = Set.of(pages).keys().map(page => "p{page}.pdf")
  found = gaps(surviving)
  expect found.size <= 2 * surviving.size
  for gap in found {
    expect not surviving.has(gap.name) and surviving.has(gap.before) and surviving.has(gap.after)
  }

  for page in 1..23 {
    if not pages.has(page) and pages.has(page - 1) and pages.has(page + 1) {
      expect found.any(gap => gap.name == "p{page}.pdf")
    }
  }
}
