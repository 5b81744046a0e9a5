// How to word a tag for one speaker, so that it reads as the novelist's own do.
import unicode
import ../prose/names { Names }
import ../prose/tokens { tokenize_all }
import ../prose/vocabulary { present_forms }
import ../story/cast { Character }

pub type Tense = past | present

pub fn tense_of(text: Str) -> Tense {
  if text.count(" says") + text.count(" I say") > text.count(" said") { :present } else { :past }
}

pub type Wording { pub readonly name: Text, pub readonly is_narrator: Bool, tense: Tense }

pub fn Wording.new(speaker: Character, names: Names, tense: Tense) -> Wording {
  is_narrator = speaker.pronoun == :narrator
  Wording { name: if is_narrator { "I" } else { short_name(speaker, names) }, is_narrator, tense }
}

// "Ruth Avery" is "Ruth", if that's enough to tell her from the others.
fn short_name(speaker: Character, names: Names) -> Text {
  first = speaker.name.cut(' ').0
  if not first.ends_with(".")
      and names.recognize(tokenize_all(first)) is [only]
      and only.character == speaker.id {
    first
  } else {
    // The full stop of "Tom Jr." would end the tag's sentence.
    speaker.name.trim_suffix(".")
  }
}

// The name has a capital if it begins a sentence.
pub fn Wording.name_after(self, before: Str) -> Text {
  if before.trim_end().bytes.last() is not none | some('.' | '!' | '?') { return @name }
  initial = @name.first_chars(1)
  unicode.upper(initial) + @name[initial.size..]
}

pub fn Wording.verb_for(self, words: Str) -> Text {
  match (@tense, words.ends_with("?")) {
    (:past, false) => "said"
    (:past, true) => "asked"
    (:present, false) => @agreeing("says")
    (:present, true) => @agreeing("asks")
  }
}

// Nobody writes "said I" any more, so the narrator always comes first.
pub fn Wording.verb_first(self, verb: Str) -> Text {
  if @is_narrator { "I {verb}" } else { "{verb} {@name}" }
}

pub fn Wording.tags(self, verb: Str) -> List<Text> {
  if @is_narrator { ["I {verb}"] } else { ["{verb} {@name}", "{@name} {verb}"] }
}

// Makes someone else's verb fit this speaker, as in "I reply" and "Ruth replies".
pub fn Wording.agreeing(self, verb: Str) -> Text {
  if verb is "came" | "was" { return "said" }
  for (mine, theirs) in present_forms {
    if verb == mine or verb == theirs {
      return if @is_narrator { mine } else { theirs }
    }
  }

  verb
}
