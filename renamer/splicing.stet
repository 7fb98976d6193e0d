// Writes the new text from the original and a list of changes.

part of rename

fn splice(text: Str, changes: [Change]) -> Text {
  proved require are_in_order(changes), every change in changes { is_cut_from(change, text) }
  claim result == edited(text, changes)

  var spliced = "", done: Size = 0
  for at, change in changes {
    // What's been written is the new text, as far as the end of the last change that was made.
    invariant done == end_of(changes[..at]) and spliced == edited_start(text, changes[..at])

    spliced.add(text[done..change.start])
    spliced.add(change.after)
    done = change.end
  }

  spliced.add(text[done..])
  spliced
}

// Definitions for the claims.

spec fn are_in_order(changes: [Change]) -> Bool {
  every at in 1..changes.size { changes[at - 1].end <= changes[at].start }
}

spec fn is_cut_from(change: Change, original: [u8]) -> Bool {
  change.start < change.end <= original.size
    and original.is_boundary(change.start)
    and original.is_boundary(change.end)
    and change.before == original[change.start..change.end]
}

spec fn is_placed(change: Change, original: [u8]) -> Bool {
  before = between(original, 0, change.start)
  change.line == excerpts.line_after(before)
    and change.column == excerpts.column_after(before)
    and before.ends_with(change.leading)
    and between(original, change.end, original.size).starts_with(change.trailing)
}

spec fn edited(original: [u8], changes: [Change]) -> [u8] {
  edited_start(original, changes) + between(original, end_of(changes), original.size)
}

// The new text, as far as the end of the last change.
spec fn edited_start(original: [u8], changes: [Change]) -> [u8] {
  last = changes.last() else return []
  earlier = changes[..changes.size - 1]
  edited_start(original, earlier) + between(original, end_of(earlier), last.start) + last.after
}

spec fn end_of(changes: [Change]) -> Int { changes.last()?.end else 0 }

spec fn between(original: [u8], start: Int, end: Int) -> [u8] {
  if 0 <= start <= end <= original.size { original[start..end] } else { [] }
}
