// Reads proofreading marks, drawn by pen over laid-out text, as edits.

pub module
