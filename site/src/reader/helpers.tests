// Reads a text with the usual cast, for the tests of what a reader hears.
import ../fixtures { first_name, opening, players }
import ../story/cast { Character }
import ../story/scene_marks { SceneMark }
import ./reading { Line, Reading }
import ./verdict { Verdict }

pub data Heard { lines: List<Line> }

pub fn heard(text: Str, marks: [SceneMark] = [], cast: [Character] = players) -> Heard {
  Heard { lines: Reading(text, cast, marks: marks).lines }
}

// The lines of a text that comes after the opening.
pub fn on_ruths_turn(text: Str, cast: [Character] = players) -> Heard {
  whole = heard("{opening}\n{text}", cast: cast)
  expect whole.speakers().starts_with("Ruth Tom")
  Heard { lines: whole.lines[2..] }
}

pub fn Heard.verdicts(self) -> List<Verdict> { @lines.map(line => line.verdict) }

// As in "Ruth ? Tom", where the second line is unclear.
pub fn Heard.speakers(self) -> Text { @lines.map(speaker_of).join(" ") }

// As in "Ruth: No," for each line.
pub fn Heard.script(self) -> List<Text> { @lines.map(line => "{speaker_of(line)}: {line.words}") }

fn speaker_of(line: Line) -> Text { line.verdict.speaker().map(first_name) else "?" }

// No list could have this word, and its ending says nothing about it.
pub fn made_up_verb(letters: [u8]) -> Text {
  "zq{letters.map(letter => "{Char('a' + letter % 26)}").join("")}t"
}

pub fn picked(picks: [u8], choices: [Str]) -> Text {
  picks.map(pick => choices[Int(pick) % choices.size]).join("")
}
