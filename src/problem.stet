// Something that the user has to mend in one of their files. The first line is 1, and `line` is
// none if no one line is at fault.
pub data Problem { line: Int?, message: Text }
