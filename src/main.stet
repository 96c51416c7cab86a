import cli
import io
import system
import ./folder { InTheWay }
import ./handout
import ./keywords { Keywords, Language }
import ./metrics { Minimum, padding }
import ./mistake { Mistake }
import ./panels { Room }
import ./parse
import ./sheet { FontSize, Paper, Sheet }

// Nothing else can change or remove a file, so the claims of `folder.save` cover the whole command.
claim never uses files except [files.read, folder.save]

// Draws indented pseudocode as a structogram, on printable SVG pages.
data Options {
  file: cli.FileOrDash?,     // the pseudocode; without it, standard input is read
  out: cli.File?,            // the folder for the pages; without it, a single page is printed
  language: Language = :en,  // the language of the keywords
  keywords: cli.File?,       // a file of your own keywords, which replace the language's
  paper: Paper = :a4,        // the size of the paper
  landscape: Bool,           // turn the paper on its side
  font_size: FontSize = 10,  // the size of the text, in points
  min_width: MinWidth = 12,  // the fewest characters that a column has room for
  narrow_empty: Bool,        // narrow each empty branch's column, down to 5 characters
}

type MinWidth = Int where 4 <= it <= 1000

Options is cli.Cli {
  file as "FILE",
  out as "-o --out FOLDER",
  language as "-l --language",
  keywords as "-k --keywords",
  paper as "--paper"
}

data Failure { exit_code: u8, message: Text }

const mistake_in_input: u8 = 1
const cannot_start: u8 = 2
const output_lost: u8 = 3

fn read_text(path: Path?, name: Str) -> Text {
  bytes = io.reader_or_stdin(path).read_all() catch e {
    fail Failure { exit_code: cannot_start, message: "{e}" }
  }

  bytes.into_text() else fail Failure {
    exit_code: mistake_in_input,
    message: "{name}: save this file as UTF-8 text",
  }
}

fn located(name: Str, mistake: Mistake) -> Failure {
  Failure { exit_code: mistake_in_input, message: "{name}:{mistake.line}: {mistake.message}" }
}

fn load_keywords(options: Options) -> Keywords {
  var keywords = Keywords.of(options.language)
  if options.keywords is some(file) {
    text = read_text(file.path(), file.text())
    keywords.load(text) catch mistake { fail located(file.text(), mistake) }
  }

  keywords
}

fn room_on(sheet: Sheet, min_width: MinWidth, narrows_empty: Bool) -> Room {
  page = sheet.characters()
  minimum = min_width + padding
  if page < 2 * minimum {
    fail Failure {
      exit_code: cannot_start,
      message: "two columns don't fit on the page; at this font size, --min-width can be at most {page / 2 - padding}",
    }
  }

  Room { page, minimum: Minimum { width: minimum, narrows_empty } }
}

fn run(options: Options) {
  sheet = Sheet {
    paper: options.paper,
    is_landscape: options.landscape,
    font_size: options.font_size,
  }

  room = room_on(sheet, options.min_width, options.narrow_empty)
  keywords = load_keywords(options)
  name = options.file?.text() else "-"
  text = read_text(options.file?.path(), name)
  charts = parse.parse(text, keywords) catch mistake { fail located(name, mistake) }
  if charts.is_empty() {
    fail Failure { exit_code: mistake_in_input, message: "{name}: there's no statement to draw" }
  }

  pages = handout.render(charts, keywords.labels, sheet, room)
  if options.out is some(out) { save_pages(out.path(), pages) } else { print_page(pages) }
}

fn save_pages(out: Path, pages: [Text]) {
  folder.save(out, pages) catch e {
    fail match e {
      InTheWay(file) => Failure {
        exit_code: cannot_start,
        message: "{file.name} in that folder isn't one of this program's pages; move it, or choose another folder",
      }
      io.Error(reason) => Failure {
        exit_code: output_lost,
        message: "the output is incomplete: {reason}",
      }
    }
  }

  io.print_error("saved {pages.size.with_noun("page", "pages")}")
}

fn print_page(pages: [Text]) {
  [page] = pages else fail Failure {
    exit_code: cannot_start,
    message: "the handout has {pages.size} pages; name a folder for them with --out",
  }

  io.with_stdout(add => add(page)) catch e {
    fail Failure { exit_code: output_lost, message: "the output is incomplete: {e}" }
  }
}

fn main() -> u8 {
  options = cli.read<Options>("structogram") catch e { return cli.report(e) }
  run(options) catch failure {
    return io.report(failure.exit_code, "structogram: {system.unquoted_line(failure.message)}")
  }

  0
}
