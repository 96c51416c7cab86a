// Saves a handout's pages in a folder, which may hold an earlier handout and the teacher's own
// files.
import file_details
import io
import ./svg

// Something that has a page's name, but isn't a file that begins as this program's pages do.
pub data InTheWay { name: Text }

fn page_name(number: Int) -> Text { "page-{number.zero_pad(3)}.svg" }

fn page_path(folder: Path, number: Int) -> Path { "{folder}/{page_name(number)}" }

fn page_number(name: Str) -> Int? {
  number = try name.trim_prefix("page-").trim_suffix(".svg").to_int()
  if number >= 1 and name == page_name(number) { number } else { none }
}

fn is_own_page(path: Path) -> Bool {
  claim never uses files except [files.read]

  // A plain file is always read, and only its beginning decides. Nothing else is a page.
  claim if succeeds {
    any file_details.metadata(asked, follow) returned details {
      asked == path
        and not follow
        and if details?.kind == :file {
          any io.read(from, _) returned contents {
            from == path and result == contents.starts_with(svg.signature)
          }
        } else {
          not result
        }
    }
  }

  is_file = file_details.metadata(path, follow: false)?.kind == :file
  is_file and io.read(path).starts_with(svg.signature)
}

// The name was seen to be free, or to hold one of this program's pages.
spec fn may_write(path: Path) -> Bool {
  io.exists(path) returned false or is_own_page(path) returned true
}

// Removes the last pages of an earlier, longer handout, so that they aren't printed with this one.
pub fn save(folder: Path, pages: [Text]) {
  claim before io.save(path, _, _) { may_write(path) }
  claim before io.remove(removed, _) { is_own_page(removed) returned true }
  claim if fails InTheWay(_) { is_own_page returned false }
  claim never uses files except [files.read, io.make_folders, io.save, io.remove]

  io.make_folders(folder)

  // Only the disk knows if a name is free. It may ignore case, and list the name another way.
  paths = List.filled_by(pages.size, index => page_path(folder, index + 1))
  for index, path in paths {
    invariant every checked in paths[..index] { may_write(checked) }

    if io.exists(path) and not is_own_page(path) { fail InTheWay { name: page_name(index + 1) } }
  }

  for index, page in pages { io.save(paths[index], page) }
  for name in io.list_names(folder) {
    path: Path = "{folder}/{name}"
    if page_number(name) is some(number) and number > pages.size and is_own_page(path) {
      io.remove(path)
    }
  }
}
