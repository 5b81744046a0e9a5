// A whole manuscript, as a reader would take it. It's worked out from the text and the cast alone.
import ../prose/breaks { is_scene_break }
import ../prose/narration { Narration }
import ../prose/paragraph { Paragraph, Quote }
import ../prose/parsed { Parsed }
import ../prose/span { Span }
import ../story/cast { Character }
import ./clues { Clues }
import ./scene
import ./verdict { Verdict }

pub data Reading { passages: List<Passage> = [], lines: List<Line> = [] }

// One paragraph of the manuscript. Its quotations are `lines[first_line..end_line]`.
pub data Passage { span: Span, is_break: Bool, first_line: Int, end_line: Int }

// A line is a quotation. `scene` counts only the scenes that have one, from 0.
pub data Line {
  span: Span,
  words: Text,
  passage: Int,
  scene: Int,
  verdict: Verdict,
  // How many turns in a row, up to this one, the reader has placed only by counting.
  counted_turns: Int,
}

// A quotation that's waiting for the rest of its scene.
type Unread { span: Span, words: Text, passage: Int, clues: Clues }

pub fn Reading.new(text: Str, cast: [Character]) -> Reading {
  Reading.of(Parsed().revised(text, cast))
}

pub fn Reading.of(parsed: Parsed) -> Reading {
  var reading = Reading {}, unread = List<Unread>(), context = Context {}, start = 0
  for paragraph in parsed.paragraphs {
    written = paragraph.text
    first_line = reading.lines.size + unread.size
    is_break = is_scene_break(written)
    if is_break {
      reading.add_scene(replace(edit unread, []))
      context = Context {}
    }

    for index, quote in paragraph.quotes {
      unread.push(Unread {
        span: quote.quotation.span.moved_by(start),
        words: quote.quotation.words.cut_from(written),
        passage: reading.passages.size,
        clues: if index == 0 { context.lead_into(quote, written) } else { quote.clues },
      })
    }

    if not written.is_blank() and not is_break { context.pass(paragraph) }
    span = Span { start, end: start + written.size }
    reading.passages.push(Passage {
      span,
      is_break,
      first_line,
      end_line: first_line + paragraph.quotes.size,
    })

    start = span.end + 1
  }

  reading.add_scene(unread)
  reading
}

fn Reading.add_scene(edit self, take unread: List<Unread>) {
  number = @scene_count()
  var counted_turns = 0
  for index, verdict in scene.read(unread.map(line => line.clues)) {
    counted_turns = match verdict {
      :heard(_, :turn_taking(_)) => counted_turns + 1
      :heard(_, :same_paragraph | :runs_on) | :unclear(:phrase) => counted_turns
      else => 0
    }

    line = unread[index]
    @lines.push(Line {
      span: line.span,
      words: line.words,
      passage: line.passage,
      scene: number,
      verdict,
      counted_turns,
    })
  }
}

pub fn Reading.passage_at(self, at: Int) -> Int {
  @passages.partition_point(passage => passage.span.end < at)
}

// The quotation that a position is in or after, or else the first in its paragraph.
pub fn Reading.line_near(self, at: Int) -> Int? {
  passage = try @passages.get(@passage_at(at))
  if passage.first_line == passage.end_line { return none }
  max(passage.first_line, @lines.partition_point(line => line.span.start <= at) - 1)
}

pub fn Reading.scene_count(self) -> Int {
  if @lines.last() is some(last) { last.scene + 1 } else { 0 }
}

// The scene that a position is in. If that one has no dialogue, a neighbor stands in.
pub fn Reading.scene_near(self, at: Int) -> Int? {
  here = @passage_at(at)
  next =
    @lines.get(@lines.partition_point(line => line.passage < here)) else return @lines.last()?.scene
  is_past_break = @passages[here + 1..next.passage + 1].any(passage => passage.is_break)
  if is_past_break { max(next.scene - 1, 0) } else { next.scene }
}

// What the paragraphs since the last quotation leave for the next one.
type Context { narration: Narration = Narration {}, is_speech_open: Bool = false }

fn Context.pass(edit self, paragraph: Paragraph) {
  @is_speech_open = paragraph.quotes.last() is some(last) and not last.quotation.is_closed()
  if not paragraph.quotes.is_empty() { @narration = Narration {} }
  @narration.continue_with(paragraph.ending)

  // An action in a speaker's own paragraph says nothing about who speaks in the next.
  if paragraph.has_speech() { @narration.last_actor = none }
}

fn Context.lead_into(self, quote: Quote, paragraph: Str) -> Clues {
  opens_paragraph = paragraph[..quote.quotation.span.start].is_blank()
  runs_on = @is_speech_open and opens_paragraph and quote.clues.place == :new_turn
  Clues {
    ..quote.clues,
    place: if runs_on { :runs_on } else { quote.clues.place },
    lead_in: @narration.last_actor,
    silent: @narration.silent,
    mentioned: @narration.mentioned + quote.clues.mentioned,
    departed: @narration.departed + quote.clues.departed,
    may_have_left: @narration.may_have_left + quote.clues.may_have_left,
  }
}
