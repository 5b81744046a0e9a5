// The manuscript that's open, and all that follows from it.
import storage
import widgets/toasts
import ./notes/review { Attention, Note }
import ./notes/suggestions { Suggestion }
import ./notes/wording
import ./prose/names { Names }
import ./prose/parsed { Parsed }
import ./reader/reading { Reading }
import ./revisions { change }
import ./shelf
import ./story/cast { Character, CharacterId, Objection, objection }
import ./story/cuttings { Cuttings, Gesture, Losses }
import ./story/intents { Meant }
import ./story/scene_marks { Person, Presence }
import ./story/splice { Splice }

var parsed_before = Parsed()
var cuttings = Cuttings()

// Whom the cuttings' ids stand for. An id is someone else's in another manuscript, or once its
// owner has been removed, and they mustn't inherit a line that's pasted later.
var cuttings_cast = List<Character>()

live reader = storage.slot("attention", Attention.typical)
pub live attention = @reader.value

// Quiet only hides flags where they're drawn. Nothing below depends on it.
live quiet = storage.slot("quiet", false)
pub live is_quiet = @quiet.value

pub live manuscript = shelf.manuscript
pub live text = @manuscript.text
pub live cast = @manuscript.cast
pub live marks = @manuscript.marks
pub live names = Names(@cast)
live parsed = @parsed_before.revised(@text, @cast)
pub live reading = Reading.of(@parsed, @marks)
pub live notes = review.notes_on(@reading.lines, @manuscript.intents, @attention)
pub live spots = review.spots_in(@notes)

pub fn retitle(title: Str) {
  change(it => it.retitle(title), joins_last: typing.running_for(:title))
  typing(:title)
}

pub fn write(written: Str, caret: Int, gesture: Gesture = :other) {
  @parsed_before = @parsed
  splice = Splice.between(@text, written, caret)
  is_one_key = gesture != :paste
    and splice.inserted.cut_from(written).char_count() + splice.removed.cut_from(@text).char_count()
      == 1

  var cut = @cuttings.only_of(@cast.map(member => member.id).filter(id => is_same_person(id)))
  var dropped = Losses {}
  change(
    it => { dropped = cut.rewrite(edit it, written, splice, gesture) },
    joins_last: is_one_key and typing.running_for(:text),
  )
  (@cuttings, @cuttings_cast) = (cut, @cast)
  report_dropped(dropped)

  // Each line of text is a step of its own, however fast it's typed.
  if is_one_key and splice.inserted.cut_from(written) != "\n" {
    typing(:text)
  } else {
    typing.stop()
  }
}

fn report_dropped(dropped: Losses) {
  var counts = List<Text>()
  if not dropped.lines.is_empty() {
    counts.push(dropped.lines.size.with_noun("declaration", "declarations"))
  }

  if dropped.marks > 0 { counts.push(dropped.marks.with_noun("mark", "marks")) }
  if counts.is_empty() { return }

  them = if dropped.lines.size + dropped.marks == 1 { "it" } else { "them" }
  toasts.show(
    "That paste dropped {counts.join(" and ")}. Undo brings {them} back.",
    kind: :warning,
    duration: 20s,
  )
}

fn is_same_person(id: CharacterId) -> Bool {
  @cuttings_cast.any(known => known.id == id and known.name == character(id)?.name)
}

type Field = title | text

// This runs until she pauses, and what she types meanwhile is undone as one step.
action typing(field: Field) {
  restart if running for field

  await sleep(1s)
}

pub fn set_attention(chosen: Attention) { @reader.set(chosen) }
pub fn set_quiet(is_on: Bool) { @quiet.set(is_on) }

pub fn character(id: CharacterId?) -> Character? { @manuscript.character(try id) }

pub fn declare(at: Int, meant: Meant?) { change(it => it.declare(at, meant)) }

pub fn mark(at: Int, person: Person, presence: Presence?) {
  change(it => it.mark(at, person, presence))
}

pub fn paragraph_of(note: Note) -> Text {
  @reading.passages[note.line.passage].span.cut_from(@text)
}

pub fn suggestions_for(note: Note, speaker: Character) -> List<Suggestion> {
  index = note.number - @reading.passages[note.line.passage].first_line
  suggestions.suggest(paragraph_of(note), index, speaker, @names, wording.tense_of(@text))
}

pub fn accept(note: Note, suggestion: Suggestion) {
  removed = suggestion.replaced.moved_by(@reading.passages[note.line.passage].span.start)
  written = Suggestion { ..suggestion, replaced: removed }.applied_to(@text)
  write(written, removed.start + suggestion.text.size)
}

// Adds or changes a character, or else says what's wrong.
pub fn put_character(changed: Character) -> Objection? {
  if objection(@cast, changed) is some(found) { return found }
  if is_same_person(changed.id) {
    @cuttings_cast = @cuttings_cast.filter(known => known.id != changed.id) + [changed]
  }

  change(it => it.put_character(changed))
  none
}

pub fn remove_character(id: CharacterId) { change(it => it.remove_character(id)) }
