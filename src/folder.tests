import file_details
import system { FakeDisk }

with Fs, Disk, FileInfo, FileControl = FakeDisk.new()

fn handout(name: Str, count: Int) -> List<Text> {
  List.filled_by(count, at => "{svg.signature}>{name} {at + 1}")
}

test "on a disk that ignores case, a drawing whose name differs only in case isn't replaced" {
  Fs.ignores_case = true
  io.make_folders("out")
  io.save("out/Page-001.svg", "mine")
  expect save("out", handout("new", 1)) fails InTheWay { name: "page-001.svg" }
  expect io.read_text("out/Page-001.svg") == "mine"
}

test "a folder with a page's name is left alone, and doesn't keep old pages from going" {
  save("out", handout("old", 3))
  io.remove("out/page-002.svg")
  io.make_folders("out/page-002.svg")
  save("out", handout("new", 1))
  expect io.list_names("out") == ["page-001.svg", "page-002.svg"]
}

// What may have a page's name before a handout is saved.
type Occupant =
  | nothing
  | old_page
  | drawing
  | empty_file
  | subfolder
  | pipe
  | broken_link
  | link_to_page

fn Occupant.put_at(self, path: Path) {
  match self {
    :nothing => {}
    :old_page => io.save(path, svg.signature)
    :drawing => io.save(path, "<svg/>")
    :empty_file => io.save(path, "")
    :subfolder => io.make_folders(path)
    :pipe => file_details.make_pipe(path, 0o600)
    :broken_link => file_details.make_symlink("missing.svg", path)
    :link_to_page => file_details.make_symlink("kept.svg", path)
  }
}

// Each name in the folder, with its text if it's a file, and otherwise its kind.
fn contents() -> Map<Text, Text> {
  Map.of(io.list("out"), entry => {
    text = if entry.stat.kind == :file {
      io.read_text("out/{entry.name}")
    } else {
      "{entry.stat.kind}"
    }

    (entry.name, text)
  })
}

type PageCount = Int where 1 <= it <= 3

test "whatever the folder holds, just the handout is replaced, or else nothing changes" (
  occupants: [Occupant; 4],
  count: PageCount,
) {
  io.make_folders("out")
  io.save("out/kept.svg", svg.signature)
  for at, occupant in occupants { occupant.put_at("out/page-00{at + 1}.svg") }

  pages = handout("new", count)
  var expected = contents()
  if occupants[..count].find_where(occupant => occupant is not (:nothing | :old_page)) is some(at) {
    expect save("out", pages) fails InTheWay { name: "page-00{at + 1}.svg" }
  } else {
    save("out", pages)
    for at, occupant in occupants {
      if occupant == :old_page { _ = expected.swap_remove("page-00{at + 1}.svg") }
    }

    for at, page in pages { expected["page-00{at + 1}.svg"] = page }
  }

  expect contents() == expected
}

test "a save that a disk fault stops leaves whole pages, and saving again mends it" {
  (earlier, later) = (handout("old", 3), handout("new", 2))
  save("out", earlier)
  Fs.failing_changes = [each(0..16)]
  var is_saved = true
  save("out", later) catch _ { is_saved = false }
  if is_saved { expect contents().values() == later }
  expect contents().values().all(page => (earlier + later).has(page))

  Fs.failing_changes = []
  save("out", later)
  expect contents().values() == later
}
