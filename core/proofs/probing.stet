// What the claims on both of sealing's hash tables share. Nothing here is compiled.

// A search that starts at `from` passes this position before it gets to `to`. It wraps at the end.
pub spec fn is_on_the_way(at: Int, from: Int, to: Int) -> Bool {
  if from <= to { from <= at < to } else { from <= at or at < to }
}
