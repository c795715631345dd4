// An update, edit_columns and with_destructions all have work to finish if their closure fails.

part of columns

// Runs a caller's code and returns its failure, so that we can finish up before passing it on.
fn failure_of<E>(work: fn() fails E) -> E? {
  work() catch e { return some(e) }
  none
}
