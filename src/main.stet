// citefix [--check] [--link] [--alphabet FILE] ARTICLE
import cli
import io
import printf
import unicode
import ./alphabet { Alphabet }
import ./remarks { Remark }
import ./repairs { Refusal, Repair }

// Sorts a Markdown article's bibliography, and repairs its author-year citations in place.
data Options {
  article: cli.File,
  alphabet: cli.File?,  // sort by this alphabet, and not the built-in Czech one
  check: Bool,          // change nothing, and exit with 1 if the article needs repairs
  link: Bool,           // first give keys to the entries, and link the plain citations
}

Options is cli.Cli { article as "ARTICLE", alphabet as "--alphabet FILE" }

const needs_repairs: u8 = 1
const failed: u8 = 2

fn main() -> u8 {
  options = cli.read<Options>("citefix") catch e { return cli.report(e) }
  run(options) catch e {
    match e {
      io.Error(error) => io.print_error("citefix: {error}")
      BadFile(bad) => {
        for problem in bad.problems { io.print_error(located(bad.name, "error: ", problem)) }
        io.print_error("citefix: nothing was changed")
      }
    }

    failed
  }
}

type BadFile { name: Text, problems: List<Remark> }

fn run(options: Options) -> u8 {
  claim if options.check { io.update never called }
  claim never uses files except [files.read, io.update]

  letters = if options.alphabet is some(file) { read_alphabet(file) } else { alphabet.czech() }
  name = options.article.text()
  path = options.article.path()
  repair = {
    if options.check {
      repairs.repair(io.read_text(path), letters, options.link)
    } else {
      repair_file(path, letters, options.link)
    }
  } catch Refusal(refusal) {
    fail BadFile { name, problems: refusal.problems }
  }

  for change in repair.changes { Console.print(located(name, "", change)) }
  for warning in repair.warnings { Console.print(located(name, "warning: ", warning)) }
  if options.check and not repair.changes.is_empty() { needs_repairs } else { 0 }
}

fn read_alphabet(file: cli.File) -> Alphabet {
  source = io.read_text(file.path())
  alphabet.parse(source) catch problem { fail BadFile { name: file.text(), problems: [problem] } }
}

fn repair_file(path: Path, letters: Alphabet, link: Bool) -> Repair {
  var saved: Repair? = none
  io.update(path, contents => {
    bytes = contents else fail io.error(path, :missing)
    text = bytes.utf8() else fail io.error(path, :not_utf8)
    repair = repairs.repair(text, letters, link)
    saved = repair
    copy repair.text.bytes
  })

  saved else panic("an update that succeeds has called its function")
}

// A label may be wrapped over several lines, but its remark takes one.
fn located(file: Str, kind: Str, remark: Remark) -> Text {
  message = unicode.words(remark.message).join(" ")
  printf.replace_control_chars("{file}:{remark.line}: {kind}{message}")
}
