// All that the reader is told about a quotation. What the novelist meant isn't among it.
import ../story/cast { CharacterId }
import ../story/scene_marks { Person }
import ./verdict { Voice }

// Whom a tag or a sentence is about.
pub type Subject =
  | named(CharacterId)
  | pronoun(fits: List<CharacterId>)
  | stranger(Text)  // Someone who isn't in the cast.
  | several

pub fn Subject.voice(self) -> Voice? {
  match self {
    :named(character) => :member(character)
    :stranger(name) => :stranger(name)
    :pronoun(_) | :several => none
  }
}

pub fn Subject.is_among(self, people: [Person]) -> Bool {
  @voice() is some(voice) and people.has(voice.person())
}

// Any pronoun may be a stranger's.
pub fn Subject.may_be(self, voice: Voice) -> Bool {
  match (self, voice) {
    (:pronoun(fits), :member(character)) => fits.has(character)
    (:pronoun(_), :stranger(_)) => true
    else => @voice() == voice
  }
}

pub type Place =
  | new_turn
  | same_paragraph  // After another quotation in its paragraph.
  | runs_on         // After a paragraph whose speech wasn't closed.
  | phrase          // Inside a sentence of narration, as in: the so-called “cure”.

// Something that bears on who's there, and the sentence of narration that says so.
pub data Event { move: Move, words: Text }

pub type Move =
  | appears(Voice)
  | departs(CharacterId, escorts: List<Subject>)  // One of the cast, as a sentence's main subject.
  | exits(Party, could_be: List<Voice>)           // Any other exit.
  | returns(Party)

// Who leaves or comes back.
pub type Party =
  | listed(List<Subject>)
  | we
  | they(unless_there: List<CharacterId>)  // Those who go by "they", and the narrator.
  | unknown

// As in "Ruth turned to Tom". It outranks the names in address only if it comes after them all, and
// leads into more speech.
pub data Handover {
  by: Subject,
  to: Subject,
  needs_question: Bool = false,
  follows_calls: Bool = false,
}

pub data Clues {
  place: Place = :new_turn,
  tag: Subject? = none,
  // Whom that names, if it's for several people.
  joint_speakers: List<Person> = [],
  // The tag of a later quotation in the same paragraph.
  later_tag: Subject? = none,
  // The tag of a later paragraph that its speech runs on into, if its own has no tag or action.
  covering_tag: Subject? = none,
  // Whom a later tag in its paragraph shows its "he" or "she" to be.
  later_name: CharacterId? = none,
  // Whether the sentence of a quotation in its paragraph goes on, in words that couldn't be read as
  // a tag.
  has_unread_tag: Bool = false,
  // Whether the sentence that leads into it leaves open who does the saying. It may have a tag
  // that's disputed, as in "It wasn’t Tom who said", or no tag and two people, as in "Ruth sat, and
  // Tom spat,".
  has_disputed_speaker: Bool = false,
  // Who acts nearest to it in its own paragraph.
  action: Subject? = none,
  // Who acts, or keeps silent, at the end of the narration just before its paragraph.
  lead_in: Subject? = none,
  silent: Subject? = none,
  // Someone outside the cast whom the sentence of narration just before it is about.
  stranger_before: Text? = none,
  // Whom the first action after it in its paragraph names.
  named_after: CharacterId? = none,
  // Whom the speaker calls by name.
  addressed: List<CharacterId> = [],
  // Those of them who are called in this very quotation, and not just in its turn.
  own_calls: List<CharacterId> = [],
  // Its paragraph's, whoever makes them.
  handovers: List<Handover> = [],
  // How many lines back the question is, if the first of those names is a whole line just after
  // one.
  lines_since_question: Size? = none,
  // Whom the narration has named since the quotation before, and what it has said of who's there.
  mentioned: List<CharacterId> = [],
  events: List<Event> = [],
  // Whom the novelist has marked as there from the start, if this is its scene's first line.
  there_by_mark: List<Voice> = [],
}

// A line's clues once the reader has reached it, with all that depends on the lines before.
// ./settling makes it.
pub data Settled {
  // An answer is no longer among those addressed, and a handover's listener is.
  clues: Clues,
  // Whether the last of those addressed is there by a handover.
  is_handed_over: Bool = false,
  changes: Changes,
  pair: Pair?,
}

// The two who are there, if there's surely nobody else.
pub type Pair = (Voice, Voice)

// Who has come and gone since the line before.
pub data Changes {
  departed: List<Voice> = [],
  // Everyone whom another exit could be about, as in "she left" or "the porter left".
  may_have_left: List<Voice> = [],
  // Who has come in or come back, and so is clear of any exit before that.
  entered: List<Voice> = [],
}

// Someone who's back before the next line has missed none of the talk.
pub fn Changes.admit(edit self, voice: Voice) {
  @departed.retain(other => other != voice)
  @may_have_left.retain(other => other != voice)
  @entered.push(voice)
}

// A tag that couldn't be read is still nearer than another paragraph's.
pub fn Clues.nearest_tag(self) -> Subject? {
  if @tag is not none { return @tag }
  if @later_tag is not none or @hides_tag() { @later_tag } else { @covering_tag }
}

// The nearest tag, with a name for its pronoun if a later tag gives one.
pub fn Clues.resolved_tag(self) -> Subject? {
  tag = @nearest_tag()
  if @later_name is some(named)
      and tag is some(:pronoun(fits))
      and fits.has(named)
      and not @addressed.has(named) {
    :named(named)
  } else {
    tag
  }
}

// Whether the tag that it goes by names a person, alone or with others.
pub fn Clues.tags(self, person: Person) -> Bool {
  (@nearest_tag()?.voice() is some(voice) and voice.person() == person)
    or @joint_speakers.has(person)
}

pub fn Clues.has_any_tag(self) -> Bool { @hides_tag() or @nearest_tag() is not none }

// Whether a stranger acts in the line's paragraph, or just before it.
pub fn Clues.points_to(self, stranger: Str) -> Bool {
  @action == :stranger(stranger) or @lead_in == :stranger(stranger)
}

fn Clues.hides_tag(self) -> Bool { @has_unread_tag or @has_disputed_speaker }
