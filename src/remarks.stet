// Something to tell the user about a line of a file. A function fails with one to refuse the file.
pub data Remark { line: Int, message: Text }
