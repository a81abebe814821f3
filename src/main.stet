// missing-leaves [--csv] [--visits] CATALOG SCANS [NOTEBOOK...]
//
// Surveys each notebook's folder in SCANS against the catalog, and prints what it finds.
import cli
import io
import ./catalog { Book }
import ./report
import ./scans
import ./survey { Survey }
import ./visits

// Puts scanned notebooks in reading order, and lists the pages to fetch and scan again.
data Options {
  catalog: cli.File,      // a CSV file with the columns notebook, leaves, lost and perhaps rescan
  scans: cli.File,        // a folder that has a folder of pictures for each notebook
  notebooks: List<Text>,  // survey only these
  csv: Bool,              // print one table, with a row for each page and each other file
  visits: Bool,           // take a notebook's dated folders for visits, each with its own numbers
}

Options is cli.Cli {
  catalog as "CATALOG", scans as "SCANS", notebooks as "NOTEBOOK"
}

table Outcome    | exit_code: u8 {
  complete       | 0
  pages_to_fetch | 1
  failed         | 2
}

fn complain(message: Str) { io.print_error("missing-leaves: {message}") }

// Prints a folder's survey. A folder that can't be listed gets none, since its pages may well be
// there. Nor does one whose visits can't be put in order.
fn print_survey(as_csv: Bool, make: fn() -> Survey fails io.Error | visits.BadDate) -> Outcome {
  found = make() catch e {
    complain("not surveyed: {e}")
    return :failed
  }

  io.with_stdout(add => if as_csv { add(report.csv_rows(found)) } else { add(report.text(found)) })
  if found.count(:fetch) > 0 { :pages_to_fetch } else { :complete }
}

// Lists the files that are in no cataloged notebook's folder.
fn print_uncataloged(books: [Book], root: io.Folder, as_csv: Bool) -> List<Outcome> {
  top = scans.list_top(root)
  cataloged = Set.of(books.map(book => book.name))
  var outcomes = List<Outcome>()
  for name in top.folders {
    if cataloged.has(name) { continue }
    outcomes.push(print_survey(as_csv, () => {
      survey.of_uncataloged(name, scans.list_files(root.subfolder(name)))
    }))
  }

  if not top.loose_files.is_empty() {
    outcomes.push(print_survey(as_csv, () => survey.of_uncataloged(".", top.loose_files)))
  }

  outcomes
}

// Returns the worst outcome of any folder.
fn run(options: Options) -> Outcome {
  // The catalog is read from the file that was named.
  claim before catalog.parse(text) {
    any io.read_text(path, _) returned contents {
      path == options.catalog.path() and contents == text
    }
  }

  // Each survey is of a book just as the catalog gave it, and of all that was found under its name.
  // Its files are sorted into visits just if that was asked for.
  claim before survey.of(book, files) {
    (any catalog.parse(_) returned books { books.has(book) })
      and last scans.read_notebook(_, name) returned found
      and name == book.name
      and if options.visits {
        last visits.assign(_, given) returned assigned and given == found and assigned == files
      } else {
        found == files
      }
  }

  books = catalog.parse(io.read_text(options.catalog.path()))
  wanted = options.notebooks
  if wanted.first_where(name => not books.any(book => book.name == name)) is some(name) {
    complain("{name} isn't in the catalog")
    return :failed
  }

  root = io.Folder.open_to_read(options.scans.path())
  if options.csv { io.with_stdout(add => add(report.csv_header)) }

  var outcomes = List<Outcome>()
  for book in books {
    if not wanted.is_empty() and not wanted.has(book.name) { continue }
    outcomes.push(print_survey(options.csv, () => {
      files = scans.read_notebook(root, book.name)
      survey.of(book, if options.visits { visits.assign(book.name, files) } else { files })
    }))
  }

  if wanted.is_empty() { outcomes.append(print_uncataloged(books, root, options.csv)) }
  outcomes.max_by(outcome => outcome.exit_code) else :complete
}

fn main() -> u8 {
  options = cli.read<Options>("missing-leaves") catch e { return cli.report(e) }
  outcome = run(options) catch failure {
    match failure {
      catalog.Error(e) => complain("{options.catalog.text()}: {e}")
      io.Error(e) => complain("{e}")
    }

    Outcome.failed
  }

  outcome.exit_code
}
