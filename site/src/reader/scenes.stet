// Cuts a manuscript at its scene breaks, and reads each scene by itself.
import ../prose/paragraph { Paragraph, Quote }
import ../prose/span { Span }
import ../story/cast { Character }
import ../story/scene_marks { Corrections, Person, SceneMark, corrections_in, first_of_each }
import ./company { Attendees }
import ./context { bytes_before, quotes_before }
import ./corrections { corrected_clues, is_tagged_by }
import ./handovers { may_hand_over_to }
import ./leads { goes_to }
import ./scene { SceneReading, is_shown_if_alone, obeys_tag, obeys_tag_with }
import ./verdict { Verdict }
import ./clues { Clues }

// The verdict on each line, and who's there at each.
pub data Account { verdicts: List<Verdict>, companies: List<Attendees> }

// A break opens the scene that follows it, so a quotation in a chapter's title is in that chapter.
pub fn verdicts_on(
  paragraphs: [Frozen<Paragraph>],
  cast: [Character],
  marks: [SceneMark],
) -> Account {
  claim result.companies.size == result.verdicts.size
  claim result.verdicts.size == quotes_before(paragraphs, paragraphs.size)
  claim are_read_apart(paragraphs, cast, marks, result.verdicts)
  claim every number in 0..paragraphs.size {
    if paragraphs[number].is_break {
      starts_over(result.verdicts, quotes_before(paragraphs, number))
    }
  }

  claim every number in 0..paragraphs.size {
    obey_tags(
      paragraphs[number].quotes,
      result.verdicts,
      quotes_before(paragraphs, number),
      marks.map(mark => mark.person),
    )
  }

  claim every at, verdict in result.verdicts {
    is_shown_if_alone(verdict, result.companies[at].value)
  }

  var verdicts = List<Verdict>(), companies = List<Attendees>(), start = 0
  var span = Span { start: 0, end: 0 }
  for at in 0..paragraphs.size {
    invariant 0 <= start <= at and verdicts.size == quotes_before(paragraphs, start)
    invariant is_edge(paragraphs, start)
      and every inside in start + 1..=at { not is_edge(paragraphs, inside) }
    invariant every from in 0..=start {
      every to in from..=start {
        if is_scene(paragraphs, from, to) {
          is_read_alone(paragraphs, cast, marks, from, to, verdicts)
        }
      }
    }

    invariant every done in 0..start {
      if paragraphs[done].is_break { starts_over(verdicts, quotes_before(paragraphs, done)) }
    }

    invariant every done in 0..start {
      obey_tags(
        paragraphs[done].quotes,
        verdicts,
        quotes_before(paragraphs, done),
        marks.map(mark => mark.person),
      )
    }

    invariant span.start == bytes_before(paragraphs, start)
      and span.end == bytes_before(paragraphs, at)
    invariant companies.size == verdicts.size

    end = at + 1
    span.end += paragraphs[at].text.size + 1
    if end == paragraphs.size or paragraphs[end].is_break {
      corrections = corrections_in(marks, span)
      account = read_alone(paragraphs[start..end], cast, corrections)
      prove every person in corrections.keys() { marks.map(mark => mark.person).has(person) }
      prove every number in 0..end - start {
        obey_tags(
          paragraphs[start..end][number].quotes,
          account.verdicts,
          quotes_before(paragraphs[start..end], number),
          marks.map(mark => mark.person),
        )
      }

      verdicts.extend(account.verdicts)
      companies.extend(account.companies)
      start = end
      span.start = span.end
    }
  }

  Account { verdicts, companies }
}

fn read_alone(
  paragraphs: [Frozen<Paragraph>],
  cast: [Character],
  corrections: Corrections,
) -> SceneReading {
  claim result == scene.read(corrected_clues(paragraphs, cast, corrections))
  claim result.companies.size == result.verdicts.size
  claim result.verdicts.size == quotes_before(paragraphs, paragraphs.size)
    and starts_over(result.verdicts, 0)
  claim every number in 0..paragraphs.size {
    obey_tags(
      paragraphs[number].quotes,
      result.verdicts,
      quotes_before(paragraphs, number),
      corrections.keys(),
    )
  }

  // Someone who's marked as not in the scene gets no line until a tag names them.
  claim every person, presence in corrections {
    every at, verdict in result.verdicts {
      if presence == :absent and goes_to(verdict, person) {
        is_tagged_by(result.settled.map(line => line.clues), at + 1, person)
      }
    }
  }

  scene.read(corrected_clues(paragraphs, cast, corrections))
}

// From the line `first` on, a turn is only taken between two who have been heard since then.
pub spec fn starts_over(verdicts: [Verdict], first: Int) -> Bool {
  0 <= first <= verdicts.size and every at in first..verdicts.size {
    if verdicts[at] is :heard(speaker, :turn_taking(partner)) {
      (any earlier in first..at { verdicts[earlier].voice() == :member(speaker) })
        and any earlier in first..at { verdicts[earlier].voice() == partner }
    }
  }
}

pub spec fn obey_tags(quotes: [Quote], verdicts: [Verdict], first: Int, marked: [Person]) -> Bool {
  0 <= first and first + quotes.size <= verdicts.size and every index, quote in quotes {
    obeys_own_tag(Clues { own: quote.clues }, verdicts[first + index], marked)
  }
}

// "She" needn't be the one whom a later tag names, if that one is marked or may be spoken to.
spec fn obeys_own_tag(clues: Clues, verdict: Verdict, marked: [Person]) -> Bool {
  obeys_tag(clues, verdict)
    or (obeys_tag_with(clues, none, verdict)
      and clues.own.later_name is some(named)
      and (marked.has(:character(named)) or may_hand_over_to(clues, named)))
}

// Each scene gets just the verdicts that it would get if it and its marks were the whole
// manuscript.
pub spec fn are_read_apart(
  paragraphs: [Frozen<Paragraph>],
  cast: [Character],
  marks: [SceneMark],
  verdicts: [Verdict],
) -> Bool {
  every start in 0..=paragraphs.size {
    every end in start..=paragraphs.size {
      if is_scene(paragraphs, start, end) {
        is_read_alone(paragraphs, cast, marks, start, end, verdicts)
      }
    }
  }
}

spec fn is_edge(paragraphs: [Frozen<Paragraph>], at: Int) -> Bool {
  at == 0 or at == paragraphs.size or (paragraphs.get(at) is some(paragraph) and paragraph.is_break)
}

spec fn is_scene(paragraphs: [Frozen<Paragraph>], start: Int, end: Int) -> Bool {
  start < end
    and is_edge(paragraphs, start)
    and is_edge(paragraphs, end)
    and every inside in start + 1..end { not is_edge(paragraphs, inside) }
}

spec fn is_read_alone(
  paragraphs: [Frozen<Paragraph>],
  cast: [Character],
  marks: [SceneMark],
  start: Int,
  end: Int,
  verdicts: [Verdict],
) -> Bool {
  require 0 <= start <= end <= paragraphs.size

  (first, last) = (quotes_before(paragraphs, start), quotes_before(paragraphs, end))
  own = marks.filter(
    mark => bytes_before(paragraphs, start) <= mark.at < bytes_before(paragraphs, end)
  )
  first <= last <= verdicts.size
    and verdicts[first..last]
      == read_alone(paragraphs[start..end], cast, first_of_each(own)).verdicts
}
