fn paths(name: Str, text: Str) -> List<Text> {
  syntax = syntax_of(name) else panic("the test's file is a project")
  scan(syntax, text).map(reference => reference.path)
}

expect syntax_of(each("photo.png", "svg", "Makefile")) is none

test "markup refers to files in attributes, elements, styles and scripts" {
  expect paths(
    "poster.SVG",
    `<svg xmlns="http://www.w3.org/2000/svg" sodipodi:docname="old.svg"><title/>`
      + `<image xlink:href="R&amp;D%20é.png" inkscape:label="a/b.png" sodipodi:absref='/v/c.png'/>`
      + `<use href="#pin"/><text>see d/e.png</text><g style="fill:url(#p);mask:url(&quot;m.svg&quot;)"/>`,
  ) == ["R&D é.png", "/v/c.png", "m.svg"]
  expect paths(
    "index.html",
    `<img src=a.png srcset="b.png 1x, c.png 2x" alt="x.png"><script>d3.csv("d.csv")</script>`,
  ) == ["a.png", "b.png", "c.png", "d.csv"]
  expect paths(
    "map.qgs",
    "<layername>a.shp</layername><datasource>./a.gpkg|layername=x</datasource>",
  ) == ["./a.gpkg"]
  expect paths("page.sla", `<PAGEOBJECT PFILE="a b.tif" ANNAME="c.tif"/>`) == ["a b.tif"]
  expect paths("site.css", `@import "b.css"; a { background: url( 'a (1).png' ) }`)
    == ["a (1).png", "b.css"]
}

test "Markdown and LaTeX refer to what they link or include" {
  expect paths(
    "a.md",
    "![é](a(1).png \"T\") [x](<b c.pdf>) [w](https://x.org/y.png) z.png\n[id]: d.csv\n[^1]: See e.csv",
  ) == ["a(1).png", "b c.pdf", "d.csv"]
  expect paths("a.tex", `\includegraphics[width=3cm]{fig/a} \input{b} \int{c} \input{\dir/d}`)
    == ["fig/a.*", "b.tex"]
}

test "code refers to quoted paths, but not to captions or pieces of paths" {
  expect paths(
    "a.json",
    `{"src": "a\/caf\u00e9 1.png", "caption": "See b.png", "win": "C:\\x\\c.png"}`,
  ) == ["a/café 1.png", "/C:/x/c.png"]
  expect paths(
    "a.py",
    `x = base + "_a.png"  # it's` + "\n" + `read('b.csv'); print("Wrote c.png"); r'maps\new.png'`,
  ) == ["b.csv", "maps/new.png"]
  expect paths("a.ipynb", `["read(\"data/a.csv\")\n"]`) == ["data/a.csv"]
}

test "settings and notes refer to paths that stand alone" {
  expect paths(
    "a.yml",
    "logo: My Logo.png # new\r\nfiles:\n  - a b.csv\n  - \"c.csv\"\n# d.csv\ntitle: e.png",
  ) == ["My Logo.png", "a b.csv", "c.csv"]
  expect paths(
    "a.txt",
    "a.png\nart/b c.png\nAsk Jo for d.png\nIt uses (art/e.png) and ../f.csv.\nmap=g.png",
  ) == ["a.png", "art/b c.png", "art/e.png", "../f.csv", "g.png"]
}

// Random text seldom has a reference in it, so this builds text from the pieces of one.
table Piece  | text: Str {
  name       | "a.png"
  accent     | "é"
  quote      | "\""
  apostrophe | "'"
  attribute  | "src="
  open       | "<path>"
  close      | "</path>"
  script     | "<script>"
  url        | "url("
  link       | "]("
  definition | "]: "
  bracket    | ")"
  input      | "\\input\{"
  brace      | "}"
  backslash  | "\\"
  colon      | ":"
  percent    | "%"
  space      | " "
  newline    | "\n"
}

test "no jumble of syntax gives an empty path or a panic" (syntax: Syntax, pieces: List<Piece>) {
  for reference in scan(syntax, pieces.map(piece => piece.text).join("")) {
    expect reference.path != ""
  }
}
