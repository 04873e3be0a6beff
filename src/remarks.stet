// Something to tell the user about a line of a file. A function fails with one to refuse the file.
pub data Remark { line: Int, message: Text }

// `problems` stop an article from being repaired. `warnings` are for a person to look at afterward.
pub data Report {
  changes: List<Remark> = [],
  warnings: List<Remark> = [],
  problems: List<Remark> = [],
}
