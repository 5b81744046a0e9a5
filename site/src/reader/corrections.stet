// Changes a scene's clues as the novelist's marks say.
import ../prose/names { Names }
import ../prose/paragraph { Paragraph }
import ../story/cast { Character, CharacterId }
import ../story/scene_marks { Corrections, Person }
import ./clues { Clues, Event, Move, Party, Subject }
import ./context { clues_in }
import ./verdict { Voice, someone_else }

pub fn corrected_clues(
  paragraphs: [Frozen<Paragraph>],
  cast: [Character],
  corrections: Corrections,
) -> List<Clues> {
  if corrections.is_empty() { return clues_in(paragraphs) }
  corrected(clues_in(reread_without(paragraphs, cast, absent_in(corrections))), corrections)
}

// Striking out someone's clues doesn't bring back those that they displaced, as Ida's action does
// Ruth's in: Ruth sat. Ida had loved this chair. “No.”
fn reread_without(
  paragraphs: [Frozen<Paragraph>],
  cast: [Character],
  take absent: List<Person>,
) -> List<Frozen<Paragraph>> {
  var names = Names(cast), reread = List<Frozen<Paragraph>>()
  for paragraph in paragraphs {
    absent.retain(person => not paragraph.quotes.any(quote => quote.clues.tags(person)))
    if tells_of(paragraph, absent) {
      names.ignore(absent)
      reread.push(Frozen.of(paragraph.reread(names)))
    } else {
      reread.push(paragraph)
    }
  }

  reread
}

// Whether one of them may be a sentence's subject. Parsing is slow, so the rest are left as they
// are.
fn tells_of(paragraph: Paragraph, people: [Person]) -> Bool {
  if people.is_empty() { return false }
  paragraph.subjects.any(person => people.has(person))
    or paragraph.quotes.any(quote => quote.clues.has_rival_subjects)
}

fn corrected(take scene: List<Clues>, corrections: Corrections) -> List<Clues> {
  var absent = absent_in(corrections)
  for edit clues in scene {
    if absent.is_empty() { break }
    clues = without(clues, absent)
    absent.retain(person => not clues.tags(person))
  }

  if edit scene.first() is some(first) {
    for person, presence in corrections {
      if presence == :from_the_start {
        first.there_by_mark.push(if person is :character(id) { :member(id) } else { someone_else })
      }
    }
  }

  scene
}

fn absent_in(corrections: Corrections) -> List<Person> {
  corrections.keys().filter(person => corrections.get(person) == :absent)
}

// Nothing is left of them but a tag that names them.
fn without(clues: Clues, absent: [Person]) -> Clues {
  hides_answer = clues.addressed.first() is some(name) and absent.has(:character(name))
  Clues {
    ..copy clues,
    tag: clues.tag.map(tag => narrowed(tag, absent)),
    later_tag: clues.later_tag.map(tag => narrowed(tag, absent)),
    covering_tag: clues.covering_tag.map(tag => narrowed(tag, absent)),
    action: subject_without(clues.action, absent),
    lead_in: subject_without(clues.lead_in, absent),
    silent: subject_without(clues.silent, absent),
    stranger_before: if absent.has(:someone_else) { none } else { clues.stranger_before },
    named_after: if clues.named_after is some(id) and absent.has(:character(id)) {
      none
    } else {
      clues.named_after
    },
    addressed: others(clues.addressed, absent),
    lines_since_question: if hides_answer { none } else { clues.lines_since_question },
    handovers: clues.handovers.filter(handover => not handover.to.is_among(absent)),
    mentioned: others(clues.mentioned, absent),
    events: clues.events.filter_map(event => Event {
      move: try move_without(event.move, absent),
      words: event.words,
    }),
  }
}

fn move_without(move: Move, absent: [Person]) -> Move? {
  match move {
    :appears(voice) if absent.has(voice.person()) => none
    :departs(character, _) if absent.has(:character(character)) => none
    :departs(character, escorts) =>
      :departs(character, escorts.filter(it => not it.is_among(absent)))
    :exits(party, could_be) =>
      :exits(party_without(party, absent), could_be.filter(voice => not absent.has(voice.person())))
    else => move
  }
}

fn party_without(party: Party, absent: [Person]) -> Party {
  :listed(subjects) = party else return party
  :listed(subjects.filter(subject => not subject.is_among(absent)))
}

fn subject_without(subject: Subject?, absent: [Person]) -> Subject? {
  found = try subject
  if found.is_among(absent) { none } else { narrowed(found, absent) }
}

fn narrowed(subject: Subject, absent: [Person]) -> Subject {
  if subject is :pronoun(fits) { :pronoun(others(fits, absent)) } else { subject }
}

fn others(characters: [CharacterId], absent: [Person]) -> List<CharacterId> {
  characters.filter(character => not absent.has(:character(character)))
}
