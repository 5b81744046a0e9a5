// The people whom the novelist has listed.
import json { Json }
import unicode

pub type CharacterId = Int

pub table Pronoun | word: Str | possessive: Str | label: Str {
  she             | "she"     | "her"           | "she"
  he              | "he"      | "his"           | "he"
  they            | "they"    | "their"         | "they"
  narrator        | "i"       | "my"            | "I (narrator)"
}

pub type Tint = rose | sky | amber | fern | violet | teal | clay | olive | orchid | indigo

pub data Character {
  key id: CharacterId,
  name: Text,
  pronoun: Pronoun,
  other_names: List<Text> = [],
  tint: Tint = :rose,
}

pub Pronoun is Json
pub Tint is Json
pub Character is Json

pub fn Character.names(self) -> List<Text> { [@name] + @other_names }

pub type Objection =
  | not_a_name(Text)
  | taken(name: Text, owner: Text)
  | second_narrator(Text)
  | has_verb(Text)

pub fn Objection.message(self) -> Text {
  match self {
    :not_a_name(name) if name.is_blank() => "A character needs a name."
    :not_a_name(name) => "“{name}” wouldn’t read as a name in a speech tag."
    :taken(name, owner) => "{owner} is already called “{name}”."
    :second_narrator(narrator) => "{narrator} is already the narrator."
    :has_verb(name) => "“{name}” would read as the verb of a speech tag."
  }
}

// Says why a new or changed character can't be in the cast. A tag has to mean just one person, so
// no two may share a name, and only one may be "I".
pub fn objection(cast: [Character], character: Character) -> Objection? {
  others = cast.filter(other => other.id != character.id)
  for name in character.names() {
    if not is_name(name) { return :not_a_name(name) }
    if others.first_where(other => other.answers_to(name)) is some(owner) {
      return :taken(name, owner.name)
    }
  }

  if character.pronoun == :narrator
      and others.first_where(other => other.pronoun == :narrator) is some(narrator) {
    return :second_narrator(narrator.name)
  }

  :has_verb(
    try character.names().first_where(
      name => name.trim_suffix(".").words().list().any(word => word is "said" | "says" | "say")
    )
  )
}

// The first of the tints that the fewest characters have.
pub fn spare_tint(cast: [Character]) -> Tint {
  Tint.all.min_by(tint => cast.count(character => character.tint == tint))
    else panic("there are tints")
}

fn Character.answers_to(self, name: Str) -> Bool {
  @names().any(own => spelling(own) == spelling(name))
}

// "Mrs. Pell" and "mrs pell" are the same name.
fn spelling(name: Str) -> Text {
  unicode.words(unicode.lower(name).replace(".", " ").replace("’", "'")).join(" ")
}

fn is_name(name: Str) -> Bool {
  chars = name.char_list()
  first = chars.first() else return false
  (unicode.is_letter(first) or first.is_digit())
    and chars.all(c => c != '_' and (unicode.is_word_char(c) or c is ' ' | '.' | '-' | '\'' | '’'))
    and not Pronoun.all.any(pronoun => pronoun.word == spelling(name))
}
