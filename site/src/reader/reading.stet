// A whole manuscript, as a reader would take it. It's worked out from the text, the cast and the
// scenes' marks alone.
import ../prose/paragraph { Paragraph, Quote }
import ../prose/parsed { Parsed }
import ../prose/span { Span }
import ../story/cast { Character }
import ../story/scene_marks { SceneMark }
import ./company { Attendees }
import ./context { bytes_before, quotes_before }
import ./scene { is_shown_if_alone }
import ./scenes { Account, are_read_apart, obey_tags, starts_over, verdicts_on }
import ./verdict { Verdict }

pub data Reading { passages: List<Passage> = [], lines: List<Line> = [] }

// One paragraph of the manuscript. Its quotations are `lines[first_line..end_line]`.
pub data Passage { span: Span, is_break: Bool, first_line: Int, end_line: Int }

// A line is a quotation. `scene` counts only the scenes that have one, from 0.
pub data Line {
  span: Span,
  words: Text,
  passage: Int,
  scene: Int,
  verdict: Verdict,
  // How many turns in a row, up to this one, the reader has placed only by counting.
  counted_turns: Int,
  company: Attendees,
}

pub fn Reading.new(text: Str, cast: [Character], marks: [SceneMark] = []) -> Reading {
  Reading.of(Parsed().revised(text, cast), marks)
}

pub fn Reading.of(parsed: Parsed, marks: [SceneMark]) -> Reading {
  // Each paragraph is one passage, each of its quotations is one line, and there's no other line.
  claim result.passages.size == parsed.paragraphs.size
  claim result.lines.size == quotes_before(parsed.paragraphs, parsed.paragraphs.size)
  claim every number, passage in result.passages {
    is_passage_of(parsed.paragraphs, number, passage)
      and has_lines(parsed.paragraphs[number], number, passage, result.lines)
  }

  // Nothing carries over a scene break, and no mark reaches outside its own scene.
  claim are_read_apart(
    parsed.paragraphs,
    parsed.cast,
    marks,
    result.lines.map(line => line.verdict),
  )

  // So unless two are alone, no line goes by turn until both have been heard since the last break.
  claim every passage in result.passages {
    if passage.is_break {
      starts_over(result.lines.map(line => line.verdict), passage.first_line)
    }
  }

  // Each line's verdict is its own, in that it obeys the tags of that very quotation.
  claim every number, passage in result.passages {
    obey_tags(
      parsed.paragraphs[number].quotes,
      result.lines.map(line => line.verdict),
      passage.first_line,
      marks.map(mark => mark.person),
    )
  }

  // A first turn is taken only where the line's own company is just those two.
  claim every line in result.lines { is_shown_if_alone(line.verdict, line.company.value) }

  passages = passages_of(parsed.paragraphs)
  lines = lines_of(parsed.paragraphs, passages, verdicts_on(parsed.paragraphs, parsed.cast, marks))
  Reading { passages, lines }
}

fn passages_of(paragraphs: [Frozen<Paragraph>]) -> List<Passage> {
  claim result.size == paragraphs.size
  claim every number, passage in result { is_passage_of(paragraphs, number, passage) }

  var passages = List<Passage>(), start = 0, first_line = 0
  for number, paragraph in paragraphs {
    invariant passages.size == number

    span = Span { start, end: start + paragraph.text.size }
    end_line = first_line + paragraph.quotes.size
    passages.push(Passage { span, is_break: paragraph.is_break, first_line, end_line })
    (start, first_line) = (span.end + 1, end_line)
  }

  passages
}

spec fn is_passage_of(paragraphs: [Frozen<Paragraph>], number: Int, passage: Passage) -> Bool {
  paragraph = paragraphs.get(number) else return false
  passage.is_break == paragraph.is_break
    and passage.span.start == bytes_before(paragraphs, number)
    and passage.span.end == passage.span.start + paragraph.text.size
    and passage.first_line == quotes_before(paragraphs, number)
    and passage.end_line == passage.first_line + paragraph.quotes.size
}

fn lines_of(paragraphs: [Frozen<Paragraph>], passages: [Passage], account: Account) -> List<Line> {
  proved require passages.size == paragraphs.size
    and account.verdicts.size == quotes_before(paragraphs, paragraphs.size)
  proved require every number, passage in passages { is_passage_of(paragraphs, number, passage) }
  claim result.map(line => line.verdict) == account.verdicts
  claim every at, line in result { account.companies.get(at) == line.company }
  claim every number, passage in passages { has_lines(paragraphs[number], number, passage, result) }

  var lines = List<Line>(), scene_number = 0
  for number, paragraph in paragraphs {
    invariant lines.size == quotes_before(paragraphs, number)
      and lines.size <= account.verdicts.size

    if paragraph.is_break and lines.last() is some(last) { scene_number = last.scene + 1 }
    for index, quote in paragraph.quotes {
      invariant every at, line in lines { line.verdict == account.verdicts[at] }
      invariant every at, line in lines { account.companies.get(at) == line.company }
      invariant every done in 0..number { has_lines(paragraphs[done], done, passages[done], lines) }
      invariant every done in 0..index {
        is_line_of(
          paragraph,
          paragraph.quotes[done],
          number,
          passages[number],
          lines[passages[number].first_line + done],
        )
      }

      verdict = account.verdicts[lines.size]
      counted = if lines.last() is some(last) and last.scene == scene_number {
        last.counted_turns
      } else {
        0
      }

      lines.push(Line {
        span: quote.quotation.span.moved_by(passages[number].span.start),
        words: quote.quotation.words.cut_from(paragraph.text),
        passage: number,
        scene: scene_number,
        verdict,
        counted_turns: counted_after(counted, verdict),
        company: account.companies[lines.size],
      })
    }
  }

  lines
}

spec fn has_lines(paragraph: Paragraph, number: Int, passage: Passage, lines: [Line]) -> Bool {
  0 <= passage.first_line
    and passage.first_line + paragraph.quotes.size <= lines.size
    and every index, quote in paragraph.quotes {
      is_line_of(paragraph, quote, number, passage, lines[passage.first_line + index])
    }
}

spec fn is_line_of(
  paragraph: Paragraph,
  quote: Quote,
  number: Int,
  passage: Passage,
  line: Line,
) -> Bool {
  line.passage == number
    and line.span.start == passage.span.start + quote.quotation.span.start
    and line.span.end == passage.span.start + quote.quotation.span.end
    and appears_at(paragraph.text, line.words, quote.quotation.words.start)
    and line.words.size == quote.quotation.words.end - quote.quotation.words.start
}

fn counted_after(counted: Int, verdict: Verdict) -> Int {
  match verdict {
    :heard(_, :turn_taking(_) | :two_alone(_)) => counted + 1
    :heard(_, :same_paragraph | :runs_on) | :unclear(:phrase) => counted
    else => 0
  }
}

pub fn Reading.passage_at(self, at: Int) -> Int {
  @passages.partition_point(passage => passage.span.end < at)
}

// The quotation that a position is in or after, or else the first in its paragraph.
pub fn Reading.line_near(self, at: Int) -> Int? {
  passage = try @passages.get(@passage_at(at))
  if passage.first_line == passage.end_line { return none }
  max(passage.first_line, @lines.partition_point(line => line.span.start <= at) - 1)
}

// All of the scene that has a position, unless there's nothing in it but its break.
pub fn Reading.scene_around(self, at: Int, text: Str) -> Span? {
  here = @passage_at(at)
  if here == @passages.size { return none }

  first = @passages[..here + 1].find_last_where(passage => passage.is_break) else 0
  more =
    @passages[here + 1..].find_where(passage => passage.is_break) else (@passages.size - here - 1)
  scene = @passages[first..here + 1 + more]
  if scene.all(passage => passage.is_break or passage.span.cut_from(text).is_blank()) {
    return none
  }

  Span { start: scene[0].span.start, end: scene[scene.size - 1].span.end + 1 }
}

pub fn Reading.scene_count(self) -> Int {
  if @lines.last() is some(last) { last.scene + 1 } else { 0 }
}

// The scene that a position is in. If that one has no dialogue, a neighbor stands in.
pub fn Reading.scene_near(self, at: Int) -> Int? {
  here = @passage_at(at)
  next =
    @lines.get(@lines.partition_point(line => line.passage < here)) else return @lines.last()?.scene
  is_past_break = @passages[here + 1..next.passage + 1].any(passage => passage.is_break)
  if is_past_break { max(next.scene - 1, 0) } else { next.scene }
}
