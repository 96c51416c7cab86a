import file_details
import system { FakeDisk }

with Fs, Disk, FileInfo, FileControl = FakeDisk.new()

fn handout(name: Str, count: Int) -> List<Text> {
  List.filled_by(count, at => "{svg.signature}>{name} {at + 1}")
}

test "on a disk that ignores case, a drawing whose name differs only in case isn't replaced" {
  Fs.ignores_case = true
  io.make_folders("out")
  io.save("out/Page-001.svg", "mine")
  expect save("out", handout("new", 1)) fails InTheWay { name: "page-001.svg" }
  expect io.read_text("out/Page-001.svg") == "mine"
}

test "a folder with a page's name is left alone, and doesn't keep old pages from going" {
  save("out", handout("old", 3))
  io.remove("out/page-002.svg")
  io.make_folders("out/page-002.svg")
  save("out", handout("new", 1))
  expect io.list_names("out") == ["page-001.svg", "page-002.svg"]
}
