# What Used to Be Here

`used-to-be` works out which files were deleted from a drive, from the traces left around them. It
merges the traces that point to the same file, checks whether that file only moved, and draws the
missing branches with the evidence for each name. It recovers names, not contents. It runs on Linux.

Build it with `stet release -o out/used-to-be`, and try it on a small accident:

    mkdir -p /tmp/desk/vote/art && cd /tmp/desk/vote
    touch frame1.png frame3.png art/._seats.ai ../key.png
    echo '<svg><image href="art/seats.ai"/><image href="maps/key.png"/></svg>' > page.svg
    cd - && out/used-to-be /tmp/desk --html /tmp/desk.html

```
/tmp/desk
└── vote/
    ├── art/
    │   └── seats.ai  [lost, 2 traces]
    │         · project vote/page.svg: refers to art/seats.ai
    │         · companion vote/art/._seats.ai: Mac metadata for seats.ai
    ├── frame2.png  [guess, 1 trace]
    │     · numbering gap vote/frame1.png: its series jumps to frame3.png
    └── maps/  [missing folder, named by the traces below]
        └── key.png  [maybe moved, 1 trace]
              → maybe moved to key.png: the same name
              · project vote/page.svg: refers to maps/key.png

1 lost, 1 maybe moved, 1 guess.
```

| Verdict | Meaning |
|-|-|
| lost | A trace names it, and it wasn't found in any folder that could be read. A reference that was always wrong looks the same, so read the evidence. |
| maybe moved | Another file has its name, or is the only one of its type with its recorded size and time. |
| moved | A file has its recorded SHA-256, or its name with its recorded size and time, or it's in the trash. |
| guess | Only a gap in a numbered series suggests it. |
| unknown | It would be inside a folder that couldn't be read. |

| Option | What it does |
|-|-|
| `--html FILE` | Also writes one self-contained page, with any surviving previews. FILE has to be off the drive. |
| `--json` | Prints JSON in place of the drawing. |
| `--was-at PATH` | Gives a path that projects know the drive by, such as `/Volumes/Desk`, `G:` or `\\nas\desk`. The report lists the ones that it met. |
| `--thumbnails FOLDER` | Reads a colleague's thumbnail cache too. Your own is always read. |
| `--checksum-all` | Reads every file, to find renamed ones by their recorded SHA-256. |
| `--cross-mounts` | Enters other disks that are mounted inside the drive. |

It exits with 0 after a full survey, 1 if something couldn't be read, 2 if it couldn't start, and 3
if a report couldn't be written. A million files take about 5 seconds and 400 MB once they're cached.
If you hope to undelete anything, mount the drive read-only first, and save the reports on another
disk. Even reading can update a file's access time.

## The traces that it reads
- **Dangling symbolic links.**
- **Companions:** `._name`, XMP and other photo sidecars, shapefile parts, world files, subtitles,
  backups, and editors' lock and swap files.
- **Paths in text projects:** SVG, HTML, CSS, Scribus, QGIS, video editors' XML, Markdown, LaTeX, JSON,
  notebooks, scripts, settings, playlists and notes.
- **Lists of checksums,** and the Linux desktop's **trash records**.
- **Thumbnails:** Linux desktops' caches, `.thumbs` folders and Synology's `@eaDir`.
- **Gaps** in numbered files and folders.

It doesn't look inside binary formats, such as InDesign, Photoshop, `.DS_Store` or `Thumbs.db`.

## How far to trust it
**Proved,** about the survey's record of the drive and the traces that it collected:
- Every finding cites at least one trace. A trace with the same fingerprint as an earlier one adds
  nothing to its count, and any other adds one.
- A finding is `unknown` exactly when it's inside a folder recorded as unread, and no folder in there
  is drawn as missing. Elsewhere, it's a `guess` exactly when gaps are its only evidence.
- No finding is about a path that the survey saw.
- Comparing a survivor with the traces proves a move only by a recorded checksum, or by a name with a
  recorded size and time. A finding is `moved` only with such a lead or one from the trash.
- The page is the only file that's written, and only after the check that it's off the drive.

**Checked at run time:** the program can read only the drive and the thumbnail caches, and write only
the page.

**Only tested:** listing the drive and noticing which folders can't be read, following paths, finding
the traces and giving copies the same fingerprint, merging, searching for moved files and in the
trash, the check that the page is off the drive, and the reports. The tests include generated desks
with a known history, a disk that fails at each call in turn, and real unreadable folders.
