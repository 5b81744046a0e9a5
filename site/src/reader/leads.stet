// Everything that could give a person a line. The claims about marks show that there's nothing
// else.
import ../story/scene_marks { Person }
import ./clues { Clues, Event, Pair, Subject }
import ./verdict { Verdict, Voice }

pub spec fn leads_to(clues: Clues, person: Person) -> Bool {
  points_at(clues, person)
    or brings_in(clues, person)
    or any handover in clues.own.handovers { is_person(handover.to.voice(), person) }
}

// As the speaker of this line, or of the next.
pub spec fn points_at(clues: Clues, person: Person) -> Bool {
  may_mean(clues.nearest_tag(), person)
    or may_mean(clues.own.action, person)
    or may_mean(clues.lead_in, person)
    or match person {
      :character(id) => clues.own.named_after == id or clues.own.addressed.has(id)
      :someone_else => clues.stranger_before is not none
    }
}

pub spec fn brings_in(clues: Clues, person: Person) -> Bool {
  (any voice in clues.there_by_mark { voice.person() == person })
    or any event in clues.own.events { shows(event, person) }
}

pub spec fn shows(event: Event, person: Person) -> Bool {
  event.move is :appears(voice) and voice.person() == person
}

pub spec fn may_mean(subject: Subject?, person: Person) -> Bool {
  found = subject else return false
  match found {
    :named(id) => person == :character(id)
    :pronoun(fits) => person is :character(id) and fits.has(id)
    :stranger(_) => person == :someone_else
    :several => false
  }
}

pub spec fn is_in_pair(pair: Pair?, person: Person) -> Bool {
  pair is some((one, other)) and (one.person() == person or other.person() == person)
}

pub spec fn goes_to(verdict: Verdict, person: Person) -> Bool { is_person(verdict.voice(), person) }

pub spec fn is_person(voice: Voice?, person: Person) -> Bool {
  voice is some(it) and it.person() == person
}
