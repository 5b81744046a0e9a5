// Where a text's scenes lie.
import ../prose/breaks { is_scene_break }
import ../prose/span { Span }

// A break opens the scene that follows it. `body` leaves out that break, and the blank space at
// each end.
pub data SceneSpan { whole: Span, body: Span? = none }

// Every position is in one of them, including the text's very end.
pub fn scenes_of(text: Str) -> List<SceneSpan> {
  var scenes = List<SceneSpan>(), start = 0
  for text_line in text.split('\n') {
    is_break = is_scene_break(text_line)
    if is_break or scenes.is_empty() {
      scenes.push(SceneSpan { whole: Span { start, end: start } })
    }

    edit scene = scenes[scenes.size - 1]
    if not is_break and not text_line.is_blank() {
      first = start + text_line.size - text_line.trim_start().size
      scene.body = Span {
        start: scene.body?.start else first,
        end: start + text_line.trim_end().size,
      }
    }

    start += text_line.size + 1
    scene.whole.end = start
  }

  scenes
}

pub fn scene_at(scenes: [SceneSpan], at: Int) -> Int {
  scenes.partition_point(scene => scene.whole.end <= at)
}

// The first and the last byte of a stretch that aren't blank.
pub fn ends_of(text: Str, start: Int, end: Int) -> (Int, Int)? {
  if end <= start { return none }
  bytes = text.bytes[start..end]
  (
    start + (try bytes.find_where(byte => not byte.is_space())),
    start + (try bytes.find_last_where(byte => not byte.is_space())),
  )
}
