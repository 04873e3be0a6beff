// Rewrites the labels of a passage's citations, going by their keys.
import ./articles { Citation, Passage }
import ./bibliography { Bibliography }
import ./inflection { Forms }
import ./labels
import ./remarks { Remark, Report }
import ./wording_parser
import ./wordings { Wording }

// A citation that has been understood. `entry` is a position in the bibliography.
data Reading { citation: Citation, entry: Int, wording: Wording }

// If this reports a problem, the result is incomplete.
pub fn relabeled(
  passage: Passage,
  bibliography: Bibliography,
  forms: Forms,
  edit report: Report,
) -> Passage {
  var citations = List<Citation>()
  for citation in passage.citations {
    reading = understand(citation, bibliography, forms) catch problem {
      report.problems.push(problem)
      continue
    }

    citations.push(relabel(reading, bibliography, edit report))
  }

  Passage { citations, end: passage.end }
}

fn understand(citation: Citation, bibliography: Bibliography, forms: Forms) -> Reading {
  entry = bibliography.find(citation.key) else fail remark(citation, "no entry has this key")
  reference = bibliography.entries[entry].reference
  wording = wording_parser.parse(citation.label, reference, forms) catch problem {
    fail remark(citation, problem.message)
  }

  if wording.names.is_empty() {
    fail remark(citation, "the names have to be inside the link")
  }

  Reading { citation, entry, wording }
}

fn relabel(reading: Reading, bibliography: Bibliography, edit report: Report) -> Citation {
  claim result == Citation { ..reading.citation, label: result.label }

  citation = reading.citation
  entry = bibliography.entries[reading.entry]
  work = bibliography.works[reading.entry]
  shown = labels.names_to_show(work.byline, [work.year], bibliography.works)
  label = reading.wording.reworded(entry.reference, shown, entry.suffix).text()
  if label != citation.label { report.changes.push(remark(citation, "becomes [{label}]")) }
  Citation { ..citation, label }
}

fn remark(citation: Citation, message: Str) -> Remark {
  Remark { line: citation.line, message: "[{citation.label}] ({citation.key}): {message}" }
}
