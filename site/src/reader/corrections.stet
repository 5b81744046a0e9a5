// Changes a scene's clues as the novelist's marks say.
import ../prose/names { Names }
import ../prose/paragraph { Paragraph }
import ../story/cast { Character, CharacterId }
import ../story/scene_marks { Corrections, Person, Presence }
import ./clues { Clues, Event, Move, OwnClues, Party, Subject }
import ./context { clues_in, quotes_before }
import ./leads { leads_to }
import ./verdict { Voice, someone_else }

pub fn corrected_clues(
  paragraphs: [Frozen<Paragraph>],
  cast: [Character],
  corrections: Corrections,
) -> List<Clues> {
  claim result.size == quotes_before(paragraphs, paragraphs.size)
  claim every number, paragraph in paragraphs {
    first = quotes_before(paragraphs, number)
    first + paragraph.quotes.size <= result.size and every index, quote in paragraph.quotes {
      keeps_tag(Clues { own: quote.clues }, result[first + index], corrections.keys())
    }
  }

  claim every person, presence in corrections { presence != :absent or is_hidden(result, person) }

  if corrections.is_empty() { return clues_in(paragraphs) }
  corrected(
    clues_in(reread_without(paragraphs, cast, marked_as(:absent, corrections))),
    corrections,
  )
}

// Striking out someone's clues doesn't bring back those that they displaced, as Ida's action does
// Ruth's in: Ruth sat. Ida had loved this chair. “No.”
fn reread_without(
  paragraphs: [Frozen<Paragraph>],
  cast: [Character],
  take absent: List<Person>,
) -> List<Frozen<Paragraph>> {
  claim result.size == paragraphs.size
  claim every number in 0..=paragraphs.size {
    quotes_before(result, number) == quotes_before(paragraphs, number)
  }

  claim every number, paragraph in paragraphs { has_same_tags(paragraph, result[number]) }

  var names = Names(cast), reread = List<Frozen<Paragraph>>()
  for number, paragraph in paragraphs {
    invariant reread.size == number
    invariant every done in 0..number { has_same_tags(paragraphs[done], reread[done]) }

    absent.retain(person => not paragraph.quotes.any(quote => quote.clues.tags(person)))
    if tells_of(paragraph, absent) {
      names.ignore(absent)
      reread.push(Frozen.of(paragraph.reread(names)))
    } else {
      reread.push(paragraph)
    }
  }

  reread
}

// Whether one of them may be a sentence's subject. Parsing is slow, so the rest are left as they
// are.
fn tells_of(paragraph: Paragraph, people: [Person]) -> Bool {
  if people.is_empty() { return false }
  paragraph.subjects.any(person => people.has(person))
    or paragraph.quotes.any(quote => quote.clues.has_disputed_speaker)
}

fn corrected(scene: [Clues], corrections: Corrections) -> List<Clues> {
  claim result.size == scene.size
  claim every at, clues in scene { keeps_tag(clues, result[at], corrections.keys()) }
  claim every person, presence in corrections { presence != :absent or is_hidden(result, person) }

  var found = List<Clues>(), absent = marked_as(:absent, corrections)
  for at, clues in scene {
    invariant found.size == at
    invariant every person in absent { corrections.get(person) == :absent }
    invariant every done in 0..at { keeps_tag(scene[done], found[done], corrections.keys()) }
    invariant every person, presence in corrections {
      presence != :absent
        or (is_hidden(found, person) and (absent.has(person) or is_tagged_by(found, at, person)))
    }

    var next = without(clues, absent)
    if at == 0 {
      next.there_by_mark = marked_as(:from_the_start, corrections).map(voice_of)
    }

    absent.retain(person => not next.tags(person))
    found.push(next)
  }

  found
}

fn voice_of(person: Person) -> Voice {
  if person is :character(id) { :member(id) } else { someone_else }
}

fn marked_as(presence: Presence, corrections: Corrections) -> List<Person> {
  corrections.keys().filter(person => corrections.get(person) == presence)
}

// Nothing is left of them but a tag that names them.
fn without(clues: Clues, absent: [Person]) -> Clues {
  claim keeps_tag(clues, result, absent)
  claim every person in absent { result.tags(person) or not leads_to(result, person) }

  hides_answer = clues.own.addressed.first() is some(name) and absent.has(:character(name))
  Clues {
    own: own_without(clues.own, absent),
    covering_tag: clues.covering_tag.map(tag => narrowed(tag, absent)),
    lead_in: subject_without(clues.lead_in, absent),
    silent: subject_without(clues.silent, absent),
    stranger_before: if absent.has(:someone_else) { none } else { clues.stranger_before },
    lines_since_question: if hides_answer { none } else { clues.lines_since_question },
    there_by_mark: clues.there_by_mark.filter(voice => not absent.has(voice.person())),
  }
}

fn own_without(own: OwnClues, absent: [Person]) -> OwnClues {
  OwnClues {
    ..copy own,
    tag: own.tag.map(tag => narrowed(tag, absent)),
    later_tag: own.later_tag.map(tag => narrowed(tag, absent)),
    action: subject_without(own.action, absent),
    named_after: if own.named_after is some(id) and absent.has(:character(id)) {
      none
    } else {
      own.named_after
    },
    addressed: others(own.addressed, absent),
    handovers: own.handovers.filter(handover => not handover.to.is_among(absent)),
    mentioned: others(own.mentioned, absent),
    events: own.events.filter_map(event => Event {
      move: try move_without(event.move, absent),
      words: event.words,
    }),
  }
}

fn move_without(move: Move, absent: [Person]) -> Move? {
  match move {
    :appears(voice) if absent.has(voice.person()) => none
    :departs(character, _) if absent.has(:character(character)) => none
    :departs(character, escorts) =>
      :departs(character, escorts.filter(it => not it.is_among(absent)))
    :exits(party, could_be) =>
      :exits(party_without(party, absent), could_be.filter(voice => not absent.has(voice.person())))
    else => move
  }
}

fn party_without(party: Party, absent: [Person]) -> Party {
  :listed(subjects) = party else return party
  :listed(subjects.filter(subject => not subject.is_among(absent)))
}

fn subject_without(subject: Subject?, absent: [Person]) -> Subject? {
  found = try subject
  if found.is_among(absent) { none } else { narrowed(found, absent) }
}

fn narrowed(subject: Subject, absent: [Person]) -> Subject {
  if subject is :pronoun(fits) { :pronoun(others(fits, absent)) } else { subject }
}

fn others(characters: [CharacterId], absent: [Person]) -> List<CharacterId> {
  characters.filter(character => not absent.has(:character(character)))
}

// Nothing leads to them until a tag names them.
spec fn is_hidden(scene: [Clues], person: Person) -> Bool {
  every at, clues in scene {
    not leads_to(clues, person) or is_tagged_by(scene, at + 1, person)
  }
}

pub spec fn is_tagged_by(scene: [Clues], end: Int, person: Person) -> Bool {
  any at in 0..min(end, scene.size) { scene[at].tags(person) }
}

spec fn has_same_tags(own: Paragraph, given: Paragraph) -> Bool {
  own.quotes.size == given.quotes.size
    and every index, quote in own.quotes { keeps_own_tag(quote.clues, given.quotes[index].clues) }
}

pub spec fn keeps_own_tag(found: OwnClues, given: OwnClues) -> Bool {
  keeps_tag(Clues { own: found }, Clues { own: given }, [])
}

// The line goes by the same tag, though its pronoun may no longer fit those who are marked, and it
// speaks to nobody new.
spec fn keeps_tag(found: Clues, given: Clues, marked: [Person]) -> Bool {
  (found.own.tag is none) == (given.own.tag is none)
    and (found.own.later_tag is none) == (given.own.later_tag is none)
    and found.own.later_name == given.own.later_name
    and (every id in given.own.addressed { found.own.addressed.has(id) })
    and (every handover in given.own.handovers {
      any it in found.own.handovers { it.to == handover.to }
    })
    and match found.nearest_tag() {
      some(:pronoun(fits)) => given.nearest_tag() is some(:pronoun(kept))
        and (every id in kept { fits.has(id) })
        and every id in fits { kept.has(id) or marked.has(:character(id)) }
      some(tag) => given.nearest_tag() == tag
      none => true
    }
}
