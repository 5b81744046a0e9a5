// Cuts a manuscript at its scene breaks, and reads each scene by itself.
import ../prose/paragraph { Paragraph }
import ./context { clues_in, quotes_before }
import ./scene
import ./verdict { Verdict }

// A break opens the scene that follows it, so a quotation in a chapter's title is in that chapter.
pub fn verdicts_on(paragraphs: [Frozen<Paragraph>]) -> List<Verdict> {
  claim result.size == quotes_before(paragraphs, paragraphs.size)
  claim are_read_apart(paragraphs, result)

  var verdicts = List<Verdict>(), start = 0
  for at in 0..paragraphs.size {
    invariant 0 <= start <= at and verdicts.size == quotes_before(paragraphs, start)
    invariant is_edge(paragraphs, start)
      and every inside in start + 1..=at { not is_edge(paragraphs, inside) }
    invariant every from in 0..=start {
      every to in from..=start {
        if is_scene(paragraphs, from, to) { is_read_alone(paragraphs, from, to, verdicts) }
      }
    }

    end = at + 1
    if end == paragraphs.size or paragraphs[end].is_break {
      verdicts.append(scene.read(clues_in(paragraphs[start..end])))
      start = end
    }
  }

  verdicts
}

// Each scene gets just the verdicts that it would get if it were the whole manuscript.
pub spec fn are_read_apart(paragraphs: [Frozen<Paragraph>], verdicts: [Verdict]) -> Bool {
  every start in 0..=paragraphs.size {
    every end in start..=paragraphs.size {
      if is_scene(paragraphs, start, end) { is_read_alone(paragraphs, start, end, verdicts) }
    }
  }
}

spec fn is_edge(paragraphs: [Frozen<Paragraph>], at: Int) -> Bool {
  at == 0 or at == paragraphs.size or (paragraphs.get(at) is some(paragraph) and paragraph.is_break)
}

spec fn is_scene(paragraphs: [Frozen<Paragraph>], start: Int, end: Int) -> Bool {
  start < end
    and is_edge(paragraphs, start)
    and is_edge(paragraphs, end)
    and every inside in start + 1..end { not is_edge(paragraphs, inside) }
}

spec fn is_read_alone(
  paragraphs: [Frozen<Paragraph>],
  start: Int,
  end: Int,
  verdicts: [Verdict],
) -> Bool {
  require 0 <= start <= end <= paragraphs.size

  (first, last) = (quotes_before(paragraphs, start), quotes_before(paragraphs, end))
  first <= last <= verdicts.size
    and verdicts[first..last] == scene.read(clues_in(paragraphs[start..end]))
}
