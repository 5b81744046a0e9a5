// Says in plain words why the reader heard whom they did.
import ../reader/verdict { Doubt, Reason, Voice }
import ../story/cast { Character, CharacterId }
import ./review { Note }

pub fn explain(note: Note, cast: [Character]) -> Text {
  match note.line.verdict {
    :heard(speaker, reason) =>
      because(reason, name_of(speaker, cast), note.line.counted_turns, cast)
    :unclear(doubt) => why_unclear(doubt, cast)
  }
}

// A few words, for a list.
pub fn summarize(note: Note, cast: [Character]) -> Text {
  :heard(speaker, _) = note.line.verdict else return "Unclear"
  match note.standing {
    :misread => "Reads as {name_of(speaker, cast)}"
    :losing_count => "{note.line.counted_turns} turns with no clue"
    else => name_of(speaker, cast)
  }
}

fn because(reason: Reason, name: Str, turns: Int, cast: [Character]) -> Text {
  match reason {
    :tag => "The speech tag says so."
    :pronoun => "The tag’s pronoun fits nobody else here."
    :same_paragraph => "The rest of this paragraph’s speech is {name}’s."
    :runs_on => "The quotation before isn’t closed, so {name} is still speaking."
    :runs_into_tag => "This speech isn’t closed, and runs on to a tag that names {name}."
    :action => "The nearest action in this paragraph is {name}’s."
    :lead_in => "The narration just before is about {name}."
    :presses_on => "Nobody answered, so {name} goes on."
    :answer => "The line before calls {name} by name."
    :handed_over =>
      "The narration shows that the line before is said to {name}, which hands {name} the turn."
    :address => "Two people are talking, and this line names the other."
    :two_alone(partner) =>
      "Only {called(partner, cast)} and {name} are there, so it’s {name}’s turn."
    :turn_taking(partner) if turns == 1 => "It’s {name}’s turn after {called(partner, cast)}."
    :turn_taking(partner) => "It’s {name}’s turn after {called(partner, cast)}, but a reader has to count {turns} turns to know it."
  }
}

fn why_unclear(doubt: Doubt, cast: [Character]) -> Text {
  match doubt {
    :stranger(name) => "It seems to be “{name}”, who isn’t in your cast."
    :several => "The tag names more than one person."
    :pronoun => "The tag’s pronoun doesn’t single out anyone in your cast."
    :unread_tag =>
      "The page couldn’t read the tag, and nothing else in this paragraph shows who speaks."
    :no_one_yet => "Nothing points to a speaker, and nobody has been heard in this scene yet."
    :alone(voice) => "Only {called(voice, cast)} is talking so far, so there are no turns to count."
    :crowd(voices) => "{listed(voices.map(voice => called(voice, cast)))} are all talking, so a reader can’t go by turns."
    :third_voice => "A recent tag may be a third speaker’s, so a reader can’t go by turns."
    :open_floor => "After that exit or silence, it’s nobody’s turn in particular."
    :follows_unclear => "It depends on the line before, which is unclear."
    :out_of_turn(id) =>
      "It’s {name_of(id, cast)}’s turn, yet the line is addressed to {name_of(id, cast)}."
    :torn(actor, expected) => "A reader expects {called(expected, cast)} next, but the narration points to {called(actor, cast)}."
    :phrase => "This looks like a quoted phrase, and not speech, so it takes no turn."
  }
}

fn listed(names: [Text]) -> Text {
  "{names[..names.size - 1].join(", ")} and {names[names.size - 1]}"
}

fn called(voice: Voice, cast: [Character]) -> Text {
  match voice {
    :member(id) => name_of(id, cast)
    :stranger(name) => name
  }
}

fn name_of(id: CharacterId, cast: [Character]) -> Text {
  cast.first_where(character => character.id == id)?.name
    else panic("a verdict names only the cast")
}
