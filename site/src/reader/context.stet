// Adds to each paragraph's clues what the paragraphs before it, in its own scene, leave for it.
import ../prose/narration { Narration }
import ../prose/paragraph { Paragraph, Quote }
import ./answers { lines_since_question }
import ./bystanders { strangers_before }
import ./clues { Clues, Event, OwnClues, Subject }
import ./run_on { covering_tags }

pub fn clues_in(scene: [Frozen<Paragraph>]) -> List<Clues> {
  claim result.size == quotes_before(scene, scene.size)
  claim every number in 0..scene.size {
    are_passed_on(scene[number].quotes, result, quotes_before(scene, number))
  }

  // An arrival or an exit reaches the next quotation, however many paragraphs lie between.
  claim every number in 0..scene.size {
    if result.get(quotes_before(scene, number + 1)) is some(next) {
      has_events_of(scene[number], next.own.events)
    }
  }

  covering = covering_tags(scene)
  var found = List<Clues>(), context = Context {}
  for number, paragraph in scene {
    invariant found.size == quotes_before(scene, number)
    invariant every done in 0..number {
      are_passed_on(scene[done].quotes, found, quotes_before(scene, done))
    }

    invariant every done in 0..number {
      next = quotes_before(scene, done + 1)
      if next < found.size {
        has_events_of(scene[done], found[next].own.events)
      } else {
        next == found.size and has_events_of(scene[done], context.narration.events)
      }
    }

    strangers = strangers_before(paragraph, context.stranger, covering[number])
    found.append(context.clues_of(paragraph, covering[number], strangers))
    if not paragraph.text.is_blank() and not paragraph.is_break {
      context.pass(paragraph, strangers[paragraph.quotes.size])
    }
  }

  found
}

pub spec fn quotes_before(paragraphs: [Frozen<Paragraph>], number: Int) -> Int {
  require 0 <= number <= paragraphs.size
  claim result >= 0

  paragraphs[..number].sum(paragraph => paragraph.quotes.size)
}

pub spec fn bytes_before(paragraphs: [Frozen<Paragraph>], number: Int) -> Int {
  require 0 <= number <= paragraphs.size

  paragraphs[..number].sum(paragraph => paragraph.text.size + 1)
}

spec fn are_passed_on(quotes: [Quote], found: [Clues], first: Int) -> Bool {
  0 <= first
    and first + quotes.size <= found.size
    and every index, quote in quotes { keeps_clues(quote.clues, found[first + index]) }
}

spec fn keeps_clues(own: OwnClues, given: Clues) -> Bool {
  given.own.tag == own.tag
    and given.own.later_tag == own.later_tag
    and given.own.later_name == own.later_name
    and (own.nearest_tag() is none or given.covering_tag is none)
    and given.own.has_disputed_speaker == own.has_disputed_speaker
    and given.own.has_unread_tag == own.has_unread_tag
    and given.own.action == own.action
    and given.own.addressed == own.addressed
    and given.own.handovers == own.handovers
    and (given.own.place == own.place or (given.own.place == :runs_on and own.place == :new_turn))
    and every event in own.events { given.own.events.has(event) }
}

spec fn has_events_of(paragraph: Paragraph, events: [Event]) -> Bool {
  if paragraph.is_break or paragraph.text.is_blank() { return true }
  every event in paragraph.ending.events { events.has(event) }
}

// What the paragraphs since the last quotation leave for the next one.
type Context {
  narration: Narration = Narration {},
  is_speech_open: Bool = false,
  stranger: Text? = none,
  follows_question: Bool = false,
}

fn Context.pass(edit self, paragraph: Paragraph, stranger: Text?) {
  @stranger = stranger
  @follows_question = paragraph.asks_at(paragraph.quotes.size - 1)
  @is_speech_open = paragraph.leaves_speech_open()
  if not paragraph.quotes.is_empty() { @narration = Narration {} }
  @narration.continue_with(paragraph.ending)

  // An action in a speaker's own paragraph says nothing about who speaks in the next.
  if paragraph.has_speech() { @narration.last_actor = none }
}

fn Context.clues_of(
  self,
  paragraph: Paragraph,
  covering_tag: Subject?,
  strangers: [Text?],
) -> List<Clues> {
  claim result.size == paragraph.quotes.size and are_passed_on(paragraph.quotes, result, 0)

  List.filled_by(paragraph.quotes.size, index => {
    quote = paragraph.quotes[index]
    var clues = if index == 0 { @lead_into(quote, paragraph) } else { Clues { own: quote.clues } }
    if quote.clues.place == :new_turn and quote.clues.nearest_tag() is none {
      clues.covering_tag = covering_tag
    }

    clues.stranger_before = strangers[index]
    if not quote.clues.addressed.is_empty() {
      clues.lines_since_question = lines_since_question(paragraph, index, @follows_question)
    }

    clues
  })
}

fn Context.lead_into(self, quote: Quote, paragraph: Paragraph) -> Clues {
  runs_on = @is_speech_open and paragraph.opens_with_speech()
  own = OwnClues {
    ..quote.clues,
    place: if runs_on { :runs_on } else { quote.clues.place },
    mentioned: @narration.mentioned + quote.clues.mentioned,
    events: @narration.events + quote.clues.events,
  }

  Clues { own, lead_in: @narration.last_actor, silent: @narration.silent }
}
