// These tests run the real main on a simulated machine, whose drive is /here/desk.
import codec
import file_details
import sha256
import server/scenarios { CommandResult, read_file, run_command, start_command }
import ./samples

fn with_desk(files: [(Str, [u8])] = [], scene: fn()) {
  scenarios.run(main, autostart: false, files: files, () => {
    io.make_folders("desk")
    scene()
  })
}

// Returns the drawing's lines that have a verdict, without the branches to their left.
fn verdicts(arguments: Str = "desk") -> List<Text> {
  lines = run_command(arguments).stdout
    .lines()
    .filter(line => line.contains(" trace") and line.ends_with("]"))
  lines
    .filter(line => not line.contains("[missing"))
    .map(line => Text(line.cut_text("── ").1 else line))
}

test "dangling links are drawn as the branches that they lead to" with scenarios {
  with_desk([("desk/2024/key.png", "k")], () => {
    file_details.make_symlink("2024/key.png", "desk/fine")
    file_details.make_symlink("2024/maps", "desk/all")
    file_details.make_symlink("2024/maps/north.png", "desk/cover")
    file_details.make_symlink("2024/maps/north.png", "desk/cover copy")
    file_details.make_symlink("/here/desk/2024/maps/north.png", "desk/2024/top")
    file_details.make_symlink("old/a.csv", "desk/data")
    file_details.make_symlink("/Volumes/Desk/b.csv", "desk/far")
    expect run_command("desk") == CommandResult {
      stdout: """
        /here/desk
        ├── 2024/
        │   └── maps/  [lost, 1 trace]
        │       │ · dangling link all: points to 2024/maps
        │       └── north.png  [lost, 2 traces]
        │             · dangling link cover: points to 2024/maps/north.png (counted once with cover copy)
        │             · dangling link 2024/top: points to /here/desk/2024/maps/north.png
        └── old/  [missing folder, named by the traces below]
            └── a.csv  [lost, 1 trace]
                  · dangling link data: points to old/a.csv

        3 lost.

        Paths off this drive weren't checked. If the drive used to be at one, pass it to --was-at:
          /Volumes/Desk: 1 trace

        """,
    }
  })
}

test "nothing is lost inside a folder that couldn't be read" with scenarios {
  with_desk([("desk/locked/a.png", "a")], () => {
    file_details.make_symlink("locked/deep/b.png", "desk/b")
    file_details.chmod("desk/locked", 0)
    expect run_command("desk") == CommandResult {
      exit_code: 1,
      stdout: """
        /here/desk
        └── locked/  [couldn't be read]
            └── deep/  [unknown folder]
                └── b.png  [unknown, 1 trace]
                      · dangling link b: points to locked/deep/b.png

        1 unknown.

        Folders that weren't read. Nothing in them is called lost, and files may have moved there:
          locked: access is denied

        """,
    }
  })
}

test "a name can't steer the terminal" with scenarios {
  with_desk(() => {
    file_details.make_symlink("a\u{1b}[2J\nb", "desk/link")
    expect run_command("desk").stdout.contains("└── a\u{fffd}[2J\u{fffd}b  [lost")
  })
}

test "an empty drive, a missing one and a closed pipe" with scenarios {
  with_desk(() => {
    expect run_command("desk")
      == CommandResult { stdout: "/here/desk\n\nNo trace of a missing file was found.\n" }
    expect run_command("x")
      == CommandResult { exit_code: 2, stderr: "used-to-be: \"x\": no such file or folder\n" }

    process = start_command("desk")
    process.close_output()
    expect process.wait_for_exit(1m) == 141
  })
}

test "companions that outlived their file name it" with scenarios {
  with_desk(
    [
      ("desk/__MACOSX/._kept.png", "mac"),
      ("desk/._logo.ai", "mac"),
      ("desk/kept.png", "k"),
      ("desk/kept.xmp", "x"),
      ("desk/logo.xmp", "x"),
      ("desk/notes.doc.bak", "same"),
      ("desk/notes.doc~", "same"),
      ("desk/ROADS.SHP", "s"),
      ("desk/ROADS.SHX", "x"),
      ("desk/wards.shx", "x"),
    ],
    () => {
      expect verdicts()
        == ["logo.ai  [lost, 2 traces]", "notes.doc  [lost, 1 trace]", "wards.shp  [lost, 1 trace]"]
    },
  )
}

test "a companion that can't be read still names its file" with scenarios {
  with_desk([("desk/wards.shx", "x")], () => {
    file_details.chmod("desk/wards.shx", 0)
    result = run_command("desk")
    expect result.exit_code == 1 and result.stdout.contains("wards.shp  [lost, 1 trace]")
    expect result.stdout.ends_with("or be files that moved:\n  wards.shx: access is denied\n")
  })
}

test "a gap alone is a guess, and stops being one when another trace agrees" with scenarios {
  with_desk(
    [
      ("desk/fig1.png", "1"),
      ("desk/fig1.png.xmp", "x1"),
      ("desk/fig3.png", "3"),
      ("desk/fig3.png.xmp", "x3"),
      ("desk/fig4.png.xmp", "x4"),
      ("desk/fig5.png", "5"),
      ("desk/week1/a", "a"),
      ("desk/week4/a", "a"),
    ],
    () => {
      file_details.make_symlink("week3/b", "desk/b")
      expect verdicts() == [
        "fig2.png  [guess, 1 trace]",
        "fig4.png  [lost, 2 traces]",
        "week2  [guess, 1 trace]",
        "b  [lost, 1 trace]",
      ]
    },
  )
}

test "a project's references merge with other traces, and its copies count once" with scenarios {
  poster = `<image href="art/north.png"/><image href="art/north.png#b"/><image href="ART/Key.png"/>`
  with_desk(
    [
      ("desk/art/key.png", "k"),
      ("desk/art/north.png.xmp", "x"),
      ("desk/poster.svg", poster),
      ("desk/poster copy.svg", poster),
      ("desk/readme.md", "![](art/north.png)"),
      ("desk/node_modules/x/readme.md", "![](badge.png)"),
    ],
    () => expect verdicts() == ["north.png  [lost, 3 traces]"],
  )
}

test "paths from other machines are followed once --was-at says where the drive was"
    with scenarios {
  with_desk(
    [
      ("desk/mac.svg", `<image href="file:///Volumes/Desk/a%20b.png"/>`),
      ("desk/windows.sla", `<PAGEOBJECT PFILE="G:\a b.png"/>`),
    ],
    () => {
      expect verdicts().is_empty()
      expect verdicts("desk --was-at /Volumes/Desk/ --was-at g:") == ["a b.png  [lost, 2 traces]"]
      expect run_command("desk --was-at Desk")
        == CommandResult { exit_code: 2, stderr: "used-to-be: --was-at needs an absolute path\n" }
    },
  )
}

const hashed = "0123456789abcdef0123456789abcdef.png"

test "thumbnails name their files, from the drive and from caches" with scenarios {
  with_desk(
    [
      ("/home/jo/.cache/thumbnails/normal/{hashed}", samples.thumbnail("file:///here/desk/a.psd")),
      (
        "/home/jo/.cache/thumbnails/large/{hashed}",
        samples.thumbnail("file:///here/desk/a.psd", width: 256),
      ),
      ("/home/jo/.cache/thumbnails/x-large/{hashed}", samples.thumbnail("file:///private/x.png")),
      ("theirs/{hashed}", samples.thumbnail("file:///here/desk/b.psd")),
      ("desk/art/.sh_thumbnails/normal/{hashed}", samples.thumbnail("./c.psd")),
      ("desk/@eaDir/d1.psd/SYNOPHOTO_THUMB_M.jpg", "m"),
      ("desk/@eaDir/d1.psd/SYNOPHOTO_THUMB_XL.jpg", "xl"),
      ("desk/@eaDir/d3.psd/SYNOPHOTO_THUMB_M.jpg", "m"),
      ("desk/d3.psd", "d"),
    ],
    () => {
      expect verdicts("HOME=/home/jo desk --thumbnails theirs")
        == ["a.psd", "c.psd", "b.psd", "d1.psd"].map(name => "{name}  [lost, 1 trace]")
      expect not run_command("HOME=/home/jo desk").stdout.contains("private")
      expect run_command("desk --thumbnails nowhere").exit_code == 2
    },
  )
}

test "the survey goes on if the user's own cache can't be opened" with scenarios {
  with_desk([("/home/jo/.cache/thumbnails/x", "")], () => {
    file_details.chmod("/home/jo/.cache", 0)
    result = run_command("HOME=/home/jo desk")
    expect result.exit_code == 0 and result.stderr.contains("going on without your thumbnails")
  })
}

test "an absent file is looked for elsewhere on the drive" with scenarios {
  with_desk([("desk/new/a.png", "aaa"), ("desk/new/b.png", "b"), ("desk/new/c.png", "cc")], () => {
    modified = (io.stat("desk/new/a.png") else panic("it was just made")).modified.seconds
    io.make_folders("cache/large")
    io.save("cache/{hashed}", samples.thumbnail("file:///here/desk/a.png", 3, modified))
    io.save("cache/large/{hashed}", samples.thumbnail("file:///here/desk/c.png", 9, modified))
    file_details.make_symlink("b.png", "desk/link")
    expect run_command("desk --thumbnails cache").stdout == """
      /here/desk
      ├── a.png  [moved, 1 trace]
      │     → moved to new/a.png: the same name, size and time
      │     · thumbnail cache/{hashed}: shows /here/desk/a.png
      ├── b.png  [maybe moved, 1 trace]
      │     → maybe moved to new/b.png: the same name
      │     · dangling link link: points to b.png
      └── c.png  [lost, 1 trace]
            → probably not new/c.png: the same name, but other contents
            · thumbnail cache/large/{hashed}: shows /here/desk/c.png

      1 lost, 1 maybe moved, 1 moved.

      """
  })
}

test "a recorded checksum proves or rules out a move" with scenarios {
  sums = ["a.png", "b.png", "c.png"].map(name => "{codec.hex(sha256.sha256(name))}  {name}\n")
  with_desk(
    [
      ("desk/SHA256SUMS", sums.join("")),
      ("desk/new/a.png", "a.png"),
      ("desk/new/b.png", "another picture"),
      ("desk/new/renamed.png", "c.png"),
    ],
    () => {
      expect verdicts()
        == ["a.png  [moved, 1 trace]", "b.png  [lost, 1 trace]", "c.png  [lost, 1 trace]"]
      expect run_command("desk --checksum-all").stdout
        .contains("moved to new/renamed.png: the same SHA-256")
    },
  )
}

test "what's in the trash has moved, and what has left it is lost" with scenarios {
  with_desk(
    [
      ("desk/.Trash-1000/files/art.2/a.png", "a"),
      ("desk/.Trash-1000/files/art.2/page.html", `<img src="../beside.png">`),
      ("desk/.Trash-1000/info/art.2.trashinfo", "[Trash Info]\nPath=art\n"),
      ("desk/.Trash-1000/info/c.png.trashinfo", "[Trash Info]\nPath=c.png\n"),
      ("desk/list.txt", "art/a.png\nart/b.png"),
    ],
    () => {
      expect verdicts() == [
        "art/  [moved, 1 trace]",
        "a.png  [moved, 1 trace]",
        "b.png  [lost, 1 trace]",
        "c.png  [lost, 1 trace]",
      ]
      expect run_command("desk").stdout.count("moved to .Trash-1000/files/art.2/a.png:") == 1
    },
  )
}

test "a project's copy in another folder doesn't double the loss" with scenarios {
  with_desk([("desk/backup/old/a.md", "![](b.png)"), ("desk/work/a.md", "![](b.png)")], () => {
    expect run_command("desk").stdout == """
      /here/desk
      └── work/
          └── b.png  [lost, 1 trace]
                ? or at backup/old/b.png, going by a copy of its trace
                · project backup/old/a.md: refers to b.png (counted once with work/a.md)

      1 lost.

      """
  })
}

test "the page has the evidence and the largest preview, and escapes every name" with scenarios {
  large = samples.png(
    256,
    samples.png_chunk("tEXt", "Thumb::URI\u{0}file:///here/desk/a.psd")
      + samples.png_chunk("IDAT", [0; 99]),
  )
  with_desk(
    [
      ("cache/a/{hashed}", samples.thumbnail("file:///here/desk/a.psd")),
      ("cache/b/{hashed}", large),
      ("desk/.thumbs/b.jpg", "<script>"),
    ],
    () => {
      file_details.make_symlink("<b>/<script>.png", "desk/link")
      expect run_command("desk --thumbnails cache --html out.html")
        == run_command("desk --thumbnails cache")

      html = read_file("out.html") else panic("the page was saved")
      expect html.count("<img") == 1
        and html.contains("data:image/png;base64,{codec.base64(large)}")
      expect html.contains("The preview .thumbs/b.jpg couldn't be shown.")
      expect html.contains("dangling link link: points to &lt;b&gt;/&lt;script&gt;.png")
      expect not html.contains("<script") and not html.contains("<b>")
    },
  )
}

test "the page is never written on the drive" with scenarios {
  with_desk(() => {
    file_details.make_symlink("desk", "door")
    file_details.make_symlink("desk/out.html", "trap.html")
    for out in ["desk/out.html", "door/out.html", "trap.html"] {
      result = run_command("desk --html {out}")
      expect result.exit_code == 2 and result.stderr.contains("off the drive")
    }

    expect io.list_names("desk").is_empty()
    expect run_command("desk --html nowhere/out.html").exit_code == 3
  })
}

test "--json lists the same findings" with scenarios {
  with_desk([("desk/new/a.png", "a"), ("desk/locked/x", "")], () => {
    file_details.chmod("desk/locked", 0)
    for link in ["one", "two"] { file_details.make_symlink("a.png", "desk/{link}") }
    expected = `{"drive":"/here/desk","findings":[{"path":"a.png","verdict":"maybe_moved",`
      + `"traces":[{"kind":"link","source":"one","says":"points to a.png","copies":["two"]}],`
      + `"leads":[{"path":"new/a.png","basis":"name"}],"other_paths":[]}],`
      + `"unread_folders":{"locked":"access is denied"},"unread_files":{},"traces_off_drive":{}}`
    expect run_command("desk --json") == CommandResult { exit_code: 1, stdout: "{expected}\n" }
  })
}

test "a lock and a preset only look like traces" with scenarios {
  with_desk([("desk/Warm.xmp", `<rdf:Description crs:PresetType="Normal"/>`)], () => {
    file_details.make_symlink("jo@desk.4242", "desk/.#notes.txt")
    expect verdicts().is_empty()
  })
}
