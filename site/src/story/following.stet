// How a mark stays with its scene as the novelist rewrites.
import ../prose/span { Span }
import ./excerpts { Excerpt, origins_of, quotations_touching, text_lines_in }
import ./scene_marks { SceneMark }
import ./scene_spans { SceneSpan, ends_of, scene_at, scenes_of }
import ./splice { Splice }

// The marks that are dropped are as they were before the edit.
pub data Followed { kept: List<SceneMark> = [], dropped: List<SceneMark> = [] }

// A mark follows the place where it was made. If that's removed, it goes with the nearest thing
// that is left of its scene, and is dropped only if nothing is.
pub fn follow(marks: [SceneMark], before: Str, after: Str, splice: Splice) -> Followed {
  claim result.kept.size + result.dropped.size == marks.size
  claim every kept in result.kept {
    any mark in marks { kept == SceneMark { ..mark, at: kept.at } }
  }

  is_in_one_text_line = not splice.removed.cut_from(before).has('\n')
  if marks.is_empty()
      or (is_in_one_text_line and marks.all(mark => not splice.removed.has(mark.at))) {
    return moved(marks, splice, [], before)
  }

  whole = if is_in_one_text_line { splice } else { from_sentence_start(splice, before) }
  (were, are) = (scenes_of(before), scenes_of(after))
  var followed = moved(marks, whole, traces_of(before, after, whole, were, are), before)

  // Where scenes have been joined, the earlier one's marks stay first.
  followed.kept.sort_by(mark => scene_at(are, mark.at))
  followed
}

fn moved(marks: [SceneMark], splice: Splice, traces: [Trace], before: Str) -> Followed {
  claim result.kept.size + result.dropped.size == marks.size
  claim every kept in result.kept {
    any mark in marks { kept == SceneMark { ..mark, at: kept.at } }
  }

  var followed = Followed {}
  for mark in marks {
    match (splice.follow(mark.at) else nearest(traces, mark.at, before)) {
      some(at) => followed.kept.push(SceneMark { ..mark, at })
      none => followed.dropped.push(mark)
    }
  }

  followed
}

// A scene doesn't live on in a pasted one that only begins with the same few letters.
fn from_sentence_start(splice: Splice, before: Str) -> Splice {
  if splice.inserted.start == splice.inserted.end { return splice }
  stop =
    before.bytes[..splice.removed.start].find_last_where(byte => byte is '\n' | '.' | '?' | '!')
  splice.back_to(if stop is some(at) { at + 1 } else { 0 })
}

// A place in an old scene, and where it is after the edit.
type Trace { scene: Span, from: Int, to: Int }

fn nearest(traces: [Trace], at: Int, before: Str) -> Int? {
  own = traces.filter(trace => trace.scene.has(at))
  if own.is_empty() { return none }

  text_line = Span {
    start: before.bytes[..at].find_last('\n') else 0,
    end: at + (before.bytes[at..].find('\n') else before.size),
  }

  own.min_by(trace => (not text_line.has(trace.from), (trace.from - at).abs()))?.to
}

// `size` bytes of text that were at `from` are now at `to`.
type Remnant { from: Int, to: Int, size: Int }

fn traces_of(
  before: Str,
  after: Str,
  splice: Splice,
  were: [SceneSpan],
  are: [SceneSpan],
) -> List<Trace> {
  spared = spared_by(splice, before, after, were)
  repeated = repeated_by(splice, before, after)
  heirs = heirs_of(spared + repeated, were, are)
  (spared + repeated.filter(it => heirs.has((scene_at(were, it.from), scene_at(are, it.to))))).map(
    it => Trace { scene: were[scene_at(were, it.from)].whole, from: it.from, to: it.to }
  )
}

// What's left of the scenes at each end of an edit. Part of a line of text that's written over is
// still in its scene too.
fn spared_by(splice: Splice, before: Str, after: Str, were: [SceneSpan]) -> List<Remnant> {
  (removed, inserted) = (splice.removed, splice.inserted)
  var found = List<Remnant>()
  if were[scene_at(were, removed.start)].body is some(body)
      and ends_of(before, body.start, removed.start) is some((first, last)) {
    found.push(Remnant { from: last, to: last, size: last + 1 - first })
  }

  if were[scene_at(were, removed.end)].body is some(body)
      and ends_of(before, max(body.start, removed.end), body.end) is some((first, last)) {
    found.push(Remnant {
      from: first,
      to: first - removed.end + inserted.end,
      size: last + 1 - first,
    })
  }

  if not removed.cut_from(before).has('\n')
      and ends_of(after, inserted.start, inserted.end) is some((first, _)) {
    found.push(Remnant { from: removed.start, to: first, size: 0 })
  }

  found
}

// The quotations and the lines of text that an edit takes out and puts back.
fn repeated_by(splice: Splice, before: Str, after: Str) -> List<Remnant> {
  remnants_of(
    quotations_touching(before, splice.removed),
    quotations_touching(after, splice.inserted),
  ) + remnants_of(text_lines_in(before, splice.removed), text_lines_in(after, splice.inserted))
}

fn remnants_of(were: [Excerpt], are: [Excerpt]) -> List<Remnant> {
  origins = origins_of(were, are)
  are.filter_map(now => Remnant { from: try origins.get(now.at), to: now.at, size: now.words.size })
}

// A new scene has to share one part in this many with an old one, of whichever is shorter.
const least_share = 10

// The pairs of an old scene and a new one in which it lives on: the one that has the most of it,
// and any that has more from it than from another. So a stray “No.” doesn't carry a mark away.
fn heirs_of(remnants: [Remnant], were: [SceneSpan], are: [SceneSpan]) -> Set<(Int, Int)> {
  var shares = Map<(Int, Int), Int>()
  for it in remnants {
    shares.get_or_insert((scene_at(were, it.from), scene_at(are, it.to)), 0) += it.size
  }

  var most_given = List.filled(were.size, 0), most_taken = List.filled(are.size, 0)
  for (was, now), size in shares {
    most_given[was] = max(most_given[was], size)
    most_taken[now] = max(most_taken[now], size)
  }

  shares.retain(
    ((was, now), size) => (size == most_given[was] or size == most_taken[now])
      and size * least_share >= min(were[was].whole.size(), are[now].whole.size())
  )
  Set.of(shares.keys())
}
