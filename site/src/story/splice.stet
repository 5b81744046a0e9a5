// One edit of a text, as what it took out and what it put in at the same place.
import ../prose/span { Span }

pub type Splice { pub readonly removed: Span, pub readonly inserted: Span }
  claim @removed.start == @inserted.start
    and 0 <= @removed.start <= min(@removed.end, @inserted.end)
  claim Size.of(@inserted.end) is not none

// Typing “ just before another “ could have added either of them. What was typed ends at the caret,
// which settles it. Pass 0 if the caret isn't known.
pub fn Splice.between(before: Str, after: Str, caret: Int) -> Splice {
  // All that's outside it is unchanged.
  claim result.removed.end <= before.size and result.inserted.end <= after.size
  claim before.bytes[..result.removed.start] == after.bytes[..result.inserted.start]
  claim before.bytes[result.removed.end..] == after.bytes[result.inserted.end..]

  kept_end = before.common_suffix(after.last_bytes(after.size - caret)).size
  (removed_end, inserted_end) = (before.size - kept_end, after.size - kept_end)
  start = before[..removed_end].common_prefix(after[..inserted_end]).size
  Splice { removed: Span { start, end: removed_end }, inserted: Span { start, end: inserted_end } }
}

// The same edit, taken to have rewritten all that lies between this position and its start.
pub fn Splice.back_to(self, at: Size) -> Splice {
  start = min(at, @removed.start)
  Splice { removed: Span { ..@removed, start }, inserted: Span { ..@inserted, start } }
}

// Where the character at a position has gone, or none if it was removed.
pub fn Splice.follow(self, at: Int) -> Int? {
  if at < @removed.start { return at }
  if at < @removed.end { none } else { at - @removed.end + @inserted.end }
}

test "a splice turns one text into the other" (before: Text, after: Text, caret: u8) {
  splice = Splice.between(before, after, min(Int(caret), after.size))
  expect before[..splice.removed.start]
      + splice.inserted.cut_from(after)
      + before[splice.removed.end..]
    == after
}

expect Splice.between("aa", "aaa", 1).inserted == Span { start: 0, end: 1 }
expect Splice.between("aa", "aaa", 3).inserted == Span { start: 2, end: 3 }
