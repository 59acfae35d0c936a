// Comparing files place by place leaves the code that moved as removals and additions, or paired
// with whatever took its place. This has the passes that find where it went.
part of compare

// Call this once, after the last file is added. The passes go from the surest sign of a move to the
// weakest, and each takes only the code that the earlier ones left without a partner.
//
// Whatever compares code may pair two calls that only traded places. Parting them frees more code,
// so `part_trades` comes after each such pass, before the next one looks for loose code.
pub fn Comparison.follow_moves(edit self) {
  // Adding the files was the first such pass.
  @part_trades()

  // Definitions go before statements, so that theirs are compared in place and not one by one.
  @follow_definitions()
  @part_trades()

  // A statement with an exact copy mustn't be taken for an edit of one that's only like it.
  var strays = @follow_copies()
  @follow_edited_statements(edit strays)
  @part_trades()

  // No whole statement is left to follow, but its expressions may be untouched, or be edited calls.
  // Following a call compares more code, so that pass parts the trades after each one.
  statements = strays.lost + strays.gained
  @follow_expressions(statements, strays.guessed)
  followed = @follow_reshapings(statements)

  // Only now is it known which removals were moves.
  @drop_moves(strays.outlived.union(followed))
}

// Drops the edits that turned out to be nothing but moves. A removal is one if some of its code has
// `outlived` it.
fn Comparison.drop_moves(edit self, outlived: Set<Int>) {
  differences = @differences[..]
  @edits.retain(found => {
    is_removal = found.after.code().is_empty()
    any at in found.first..found.end {
      differences[at] is not :moved and not (is_removal and outlived.has(at))
    }
  })
}
