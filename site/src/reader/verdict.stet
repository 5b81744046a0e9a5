// What the reader makes of a quotation.
import ../story/cast { CharacterId }
import ../story/scene_marks { Person }

// There's no third case, so a quotation has one speaker or is unclear.
pub type Verdict = heard(speaker: CharacterId, reason: Reason) | unclear(Doubt)

// Someone who's talking. A stranger takes turns as anyone does, but can't be given a line.
pub type Voice = member(CharacterId) | stranger(Text)

// The stranger whom a mark puts in a scene, until the text has a name for them.
pub const someone_else = Voice.stranger("someone else")

// The name that a narrator goes by as a stranger, until one is in the cast.
pub const unlisted_narrator = "I"

pub fn Voice.person(self) -> Person {
  if self is :member(character) { :character(character) } else { :someone_else }
}

pub type Reason =
  | tag
  | pronoun
  | same_paragraph
  | runs_on
  | runs_into_tag
  | action
  | lead_in
  | presses_on
  | answer
  | handed_over
  | address
  | turn_taking(partner: Voice)
  | two_alone(partner: Voice)  // The first turn of someone who's alone with a speaker.

pub type Doubt =
  | stranger(Text)
  | several
  | pronoun
  | unread_tag
  | no_one_yet
  | alone(Voice)
  | crowd(List<Voice>)
  | third_voice
  | open_floor
  | follows_unclear
  | out_of_turn(CharacterId)
  | torn(actor: Voice, expected: Voice)
  | phrase

pub fn Verdict.speaker(self) -> CharacterId? {
  if self is :heard(speaker, _) { speaker } else { none }
}

pub fn Verdict.voice(self) -> Voice? {
  match self {
    :heard(speaker, _) => :member(speaker)
    :unclear(:stranger(name)) => :stranger(name)
    :unclear(_) => none
  }
}

pub fn Voice.because(self, reason: Reason) -> Verdict {
  match self {
    :member(speaker) => :heard(speaker, reason)
    :stranger(name) => :unclear(:stranger(name))
  }
}
