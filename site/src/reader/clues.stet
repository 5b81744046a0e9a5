// All that the reader is told about a quotation. What the novelist meant isn't among it.
//
// It's gathered in stages. Each has a type that holds the one before, so a field that a function
// can reach has always been filled in.
//
//   OwnClues  from the quotation's paragraph, by ../prose/paragraph
//   Clues     from the rest of its scene, by ./context, and from her marks, by ./corrections
//   Settled   from the reading of the lines before it, by ./settling
import ../story/cast { CharacterId }
import ../story/scene_marks { Person }
import ./verdict { Voice }

// Whom a tag or a sentence is about.
pub type Subject =
  | named(CharacterId)
  | pronoun(fits: List<CharacterId>)
  | stranger(Text)  // Someone who isn't in the cast.
  | several

pub fn Subject.voice(self) -> Voice? {
  match self {
    :named(character) => :member(character)
    :stranger(name) => :stranger(name)
    :pronoun(_) | :several => none
  }
}

pub fn Subject.is_among(self, people: [Person]) -> Bool {
  @voice() is some(voice) and people.has(voice.person())
}

// Any pronoun may be a stranger's.
pub fn Subject.may_be(self, voice: Voice) -> Bool {
  match (self, voice) {
    (:pronoun(fits), :member(character)) => fits.has(character)
    (:pronoun(_), :stranger(_)) => true
    else => @voice() == voice
  }
}

pub type Place =
  | new_turn
  | same_paragraph  // After another quotation in its paragraph.
  | runs_on         // After a paragraph whose speech wasn't closed.
  | phrase          // Inside a sentence of narration, as in: the so-called “cure”.

// Something that bears on who's there, and the sentence of narration that says so.
pub data Event { move: Move, words: Text }

pub type Move =
  | appears(Voice)
  | departs(CharacterId, escorts: List<Subject>)  // One of the cast, as a sentence's main subject.
  | exits(Party, could_be: List<Voice>)           // Any other exit.
  | returns(Party)

// Who leaves or comes back.
pub type Party =
  | listed(List<Subject>)
  | we
  | they(unless_there: List<CharacterId>)  // Those who go by "they", and the narrator.
  | unknown

// As in "Ruth turned to Tom". It outranks the names in address only if it comes after them all, and
// leads into more speech.
pub data Handover {
  by: Subject,
  to: Subject,
  needs_question: Bool = false,
  follows_calls: Bool = false,
}

// What a quotation's own paragraph shows.
pub data OwnClues {
  place: Place = :new_turn,
  tag: Subject? = none,
  // Whom that names, if it's for several people.
  joint_speakers: List<Person> = [],
  // The tag of a later quotation in the same paragraph.
  later_tag: Subject? = none,
  // Whom a later tag in its paragraph shows its "he" or "she" to be.
  later_name: CharacterId? = none,
  // Whether the sentence of a quotation in its paragraph goes on, in words that couldn't be read as
  // a tag.
  has_unread_tag: Bool = false,
  // Whether the sentence that leads into it leaves open who does the saying. It may have a disputed
  // tag, as in "It wasn’t Tom who said", or two people and no tag, as in "Ruth sat, and Tom spat,".
  has_disputed_speaker: Bool = false,
  // Who acts nearest to it.
  action: Subject? = none,
  // Whom the first action after it names.
  named_after: CharacterId? = none,
  // Whom the speaker calls by name.
  addressed: List<CharacterId> = [],
  // Those of them who are called in this very quotation, and not just in its turn.
  called_here: List<CharacterId> = [],
  // Its paragraph's, whoever makes them.
  handovers: List<Handover> = [],
  // Whom the narration has named since the quotation before, and what it has said of who's there.
  mentioned: List<CharacterId> = [],
  events: List<Event> = [],
}

// What its whole scene shows, apart from anyone who's marked as not in it.
pub data Clues {
  // For a paragraph's first quotation, `place`, `mentioned` and `events` now take in the paragraphs
  // before it too.
  own: OwnClues = OwnClues {},
  // The tag of a later paragraph that its speech runs on into, if its own has no tag or action.
  covering_tag: Subject? = none,
  // Who acts, or keeps silent, at the end of the narration just before its paragraph.
  lead_in: Subject? = none,
  silent: Subject? = none,
  // Someone outside the cast whom the sentence of narration just before it is about.
  stranger_before: Text? = none,
  // How many lines back the question is, if the first of those addressed is a whole line just after
  // one.
  lines_since_question: Size? = none,
  // Whom the novelist has marked as there from the start, if this is its scene's first line.
  there_by_mark: List<Voice> = [],
}

// A line's clues once the reader has reached it, with all that depends on the lines before.
// ./settling makes it.
pub data Settled {
  // An answer is no longer among those addressed, and a handover's listener is.
  clues: Clues,
  // Whether the last of those addressed is there by a handover.
  is_handed_over: Bool = false,
  changes: Changes,
  pair: Pair?,
}

// The two who are there, if there's surely nobody else.
pub type Pair = (Voice, Voice)

// Who has come and gone since the line before.
pub data Changes {
  departed: List<Voice> = [],
  // Everyone whom another exit could be about, as in "she left" or "the porter left".
  may_have_left: List<Voice> = [],
  // Who has come in or come back, and so is clear of any exit before that.
  entered: List<Voice> = [],
}

pub fn OwnClues.nearest_tag(self) -> Subject? {
  if @tag is not none { @tag } else { @later_tag }
}

// Whether its paragraph has a tag for it, even one that couldn't be read.
pub fn OwnClues.has_any_tag(self) -> Bool {
  @tag is not none or @later_tag is not none or @has_unread_tag or @has_disputed_speaker
}

pub fn OwnClues.resolved_tag(self) -> Subject? { @resolve(@nearest_tag()) }

// Puts a name in place of a tag's pronoun, if a later tag gives one.
fn OwnClues.resolve(self, tag: Subject?) -> Subject? {
  if @later_name is some(named)
      and tag is some(:pronoun(fits))
      and fits.has(named)
      and not @addressed.has(named) {
    :named(named)
  } else {
    tag
  }
}

// Whether its paragraph's tag for it names a person, alone or with others.
pub fn OwnClues.tags(self, person: Person) -> Bool {
  @nearest_tag()?.voice()?.person() == person or @joint_speakers.has(person)
}

// A tag that couldn't be read is still nearer than another paragraph's.
pub fn Clues.nearest_tag(self) -> Subject? {
  if @own.has_any_tag() { @own.nearest_tag() } else { @covering_tag }
}

pub fn Clues.has_any_tag(self) -> Bool { @own.has_any_tag() or @covering_tag is not none }

pub fn Clues.resolved_tag(self) -> Subject? { @own.resolve(@nearest_tag()) }

pub fn Clues.tags(self, person: Person) -> Bool {
  @own.tags(person) or @nearest_tag()?.voice()?.person() == person
}

// Whether a stranger acts in the line's paragraph, or just before it.
pub fn Clues.points_to(self, stranger: Str) -> Bool {
  @own.action == :stranger(stranger) or @lead_in == :stranger(stranger)
}

// Someone who's back before the next line has missed none of the talk.
pub fn Changes.admit(edit self, voice: Voice) {
  @departed.retain(other => other != voice)
  @may_have_left.retain(other => other != voice)
  @entered.push(voice)
}
