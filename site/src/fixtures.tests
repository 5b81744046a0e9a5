import ./reader/clues { Subject }
import ./story/cast { Character }

pub const ruth = Character { id: 1, name: "Ruth Avery", pronoun: :she, other_names: ["Ruthie"] }
pub const tom = Character { id: 2, name: "Tom", pronoun: :he, tint: :sky }

pub const ida = Character {
  id: 3,
  name: "Ida",
  pronoun: :she,
  other_names: ["Mrs. Pell", "the old woman"],
  tint: :amber,
}

pub const nick = Character { id: 4, name: "Nick", pronoun: :narrator, tint: :fern }

pub const players: List<Character> = [ruth, tom, ida, nick]

pub fn first_name(id: Int) -> Text { players[id - 1].name.cut(' ').0 }

pub fn describe(subject: Subject?) -> Text {
  match (subject else return "-") {
    :named(id) => first_name(id)
    :pronoun(fits) => "{fits.map(first_name).join(" or ")}?"
    :stranger(name) => "<{name}>"
    :several => "several"
  }
}

// Generated tests build their stories from these, since random text has no dialogue in it.
pub type Player = Int where 1 <= it <= 3

pub type Beat =
  | bare
  | tagged(Player)
  | tagged_first(Player)
  | split(Player)
  | upstaged(speaker: Player, actor: Player)
  | acts(Player)
  | calls(Player)
  | she_said
  | stranger
  | unclosed
  | phrase
  | narrated(Player)
  | leaves(Player)
  | silent(Player)
  | blank

pub fn Beat.text(self) -> Text {
  match self {
    :bare => "“Yes.”"
    :tagged(who) => "“No,” said {first_name(who)}."
    :tagged_first(who) => "{first_name(who)} turned and asked, \"Why?\""
    :split(who) =>
      "‘Well,’ {first_name(who)} says, ‘it’s late. It’s very late, and we should all go.’"
    :upstaged(who, actor) => "{first_name(actor)} sat. “Stop!” cried {first_name(who)}."
    :acts(who) => "“Oh—” {first_name(who)} frowned. “Maybe.”"
    :calls(who) => "“Is it, {first_name(who)}?”"
    :she_said => "“Never,” she said."
    :stranger => "“Tickets,” said the porter."
    :unclosed => "“It began in May."
    :phrase => "It was a “cure” of sorts."
    :narrated(who) => "{first_name(who)} waited."
    :leaves(who) => "{first_name(who)} left the room."
    :silent(who) => "{first_name(who)} said nothing."
    :blank => ""
  }
}

pub fn story_of(beats: [Beat]) -> Text { beats.map(beat => beat.text()).join("\n") }

// After this, it's Ruth's turn.
pub const opening = "“A,” said Ruth.\n“B,” said Tom."

pub const exchange = "“Ready?” Ruth asked.\n“No.”\n“Why not?”\n“Because.”"
