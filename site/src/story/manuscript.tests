import ../fixtures { Beat, Player, story_of }
import ./drafts { Draft }

test "an intent stays with a line whose words are changed" {
  var draft = Draft.declared("“Yes.”\n“No.”", [1, 2])
  expect draft.write("“Yes, déjà|.”\n“No.”").meant() == [1, 2]
}

test "an intent isn't taken by a line that's typed just before its own" {
  var draft = Draft.declared("“Yes.”", [1])
  _ = draft.write("“|“Yes.”")
  expect draft.write("“Yes.”\n|“Yes.”").meant() == [0, 1]
}

test "an intent goes with a line that's cut and pasted" {
  var draft = Draft.declared("“Yes.”\n“No.”\n", [1, 2])
  expect draft.write("|“No.”\n").meant() == [2]
  expect draft.write("“No.”\n“Yes.”\n|").meant() == [2, 1]
}

test "a rewording that's pasted over a line keeps its intent" {
  var draft = Draft.declared("“Yes.”", [1])
  expect draft.write("“Quite.”|", gesture: :paste).meant() == [1] and draft.dropped.lines.size == 0
}

test "a line that was deleted some time ago leaves its intent to no pasted one" {
  var draft = Draft.declared("“Yes.”\n“No.”", [1, 2])
  for text in ["|“No.”", "|"] { _ = draft.write(text) }
  expect draft.write("“Yes.”|", gesture: :paste).meant() == [0]
}

test "an intent survives its opening mark being typed again" {
  var draft = Draft.declared("\"Yes.\"", [1])
  _ = draft.write("|Yes.\"")
  expect draft.write("“|Yes.\"").meant() == [1]
}

test "intents survive a revision that's pasted over everything" {
  var draft = Draft.declared("“Yes.”\n“No.”\n“Yes.”\n“Gone.”", [1, 0, 2, 3])
  expect draft.write("“New.”\n“Yes.”\nRain fell.\n“No.”\n“Yes.”|").meant() == [0, 1, 0, 2]
}

test "a line doesn't come back meant for someone who has been removed" {
  var draft = Draft.declared("“Yes.”\n“No.”", [1, 2])
  _ = draft.write("|")
  draft.manuscript.remove_character(1)
  expect draft.write("“Yes.”\n“No.”|").meant() == [0, 2]
}

test "writing above and below a line never moves its intent" (
  above: List<Beat>,
  below: List<Beat>,
) {
  var draft = Draft.declared("“Yes.”", [2])
  lines_above = draft.write("{story_of(above)}\n|“Yes.”").meant().size - 1
  meant = draft.write("{story_of(above)}\n“Yes.”\n{story_of(below)}|").meant()
  expect meant[lines_above] == 2 and meant.sum() == 2
}

test "a line that's erased key by key leaves its intent to no new line" {
  var draft = Draft.declared("“Y”", [2])
  for text in ["“Y|", "“|", "|", "Rain.\n|"] { _ = draft.write(text) }
  expect draft.write("Rain.\n“|").meant() == [0]
}

test "nor does one that's erased from just before another line" {
  var draft = Draft.declared("“Y”“No.”", [2, 1])
  for text in ["“Y|“No.”", "“|“No.”", "|“No.”", "“|“No.”"] { _ = draft.write(text) }
  expect draft.write("“Hi.”|“No.”").meant() == [0, 1]
}

test "a first line keeps its intent when a pasted revision moves it" {
  var draft = Draft.declared("“A”\n“B”\n“C”", [1, 2, 3])
  expect draft.write("“N”\n“B”\n“C”\n“A”|").meant() == [0, 2, 3, 1]
}

// The model is a list of lines, each with words of its own and whom it's meant for.
data Speech { words: Text, speaker: Int = 0 }

type Edit =
  | declare(at: u8, speaker: Player)
  | type_in(at: u8)
  | erase(at: u8)
  | reword(at: u8)
  | cut_and_paste(from: u8, to: u8)
  | paste_over(from: u8, to: u8)
  | cut_and_replace(from: u8, to: u8, deletes_first: Bool)

type Edits = List<Edit> where it.size <= 12

table Delimiters | opening: Str | closing: Str {
  curly          | "“"          | "”"
  straight       | "\""         | "\""
  single         | "‘"          | "’"
}

fn Delimiters.typed(self, speeches: [Speech]) -> Text {
  speeches.map(speech => "{@opening}{speech.words}.{@closing}\n").join("")
}

test "each line keeps its own intent through any run of edits" (edits: Edits, style: Delimiters) {
  var model = List.filled_by(3, index => Speech { words: "Old {index}", speaker: index + 1 })
  var draft = Draft.declared(style.typed(model), [1, 2, 3])
  for step, change in edits {
    if model.is_empty() { break }
    at = match change {
      :declare(pick, _)
        | :type_in(pick)
        | :erase(pick)
        | :reword(pick)
        | :cut_and_paste(pick, _)
        | :cut_and_replace(pick, _, _)
        | :paste_over(pick, _) => Int(pick) % model.size
    }

    (above, line, below) =
      (style.typed(model[..at]), style.typed([model[at]]), style.typed(model[at + 1..]))
    match change {
      :declare(_, speaker) => {
        model[at].speaker = speaker
        draft.manuscript.declare(above.size, :character(speaker))
      }
      :type_in(_) => {
        model.insert(at, Speech { words: "New {step}" })
        added = style.typed([model[at]])
        for count in 1..=added.char_count() {
          _ = draft.write("{above}{added.first_chars(count)}|{line}{below}")
        }
      }
      :erase(_) => {
        _ = model.remove(at)
        for count in reverse 0..line.char_count() {
          _ = draft.write("{above}{line.first_chars(count)}|{below}")
        }
      }
      :reword(_) => {
        model[at].words = "Déjà {step}"
        _ = draft.write("{above}{style.opening}{model[at].words}|.{style.closing}\n{below}")
      }
      :cut_and_replace(_, pick, deletes_first) => {
        moved = model.remove(at)
        _ = draft.write("{above}|{below}", gesture: :cut)
        if model.is_empty() { break }

        to = Int(pick) % model.size
        model[to] = moved
        rest = style.typed(model[to + 1..])
        if deletes_first { _ = draft.write("{style.typed(model[..to])}|{rest}") }
        _ = draft.write("{style.typed(model[..to + 1])}|{rest}", gesture: :paste)
      }
      :cut_and_paste(_, pick) | :paste_over(_, pick) => {
        to = Int(pick) % model.size
        moved = model.remove(at)
        model.insert(to, moved)
        if change is :cut_and_paste(_, _) {
          _ = draft.write("{above}|{below}")
          _ = draft.write("{style.typed(model[..to + 1])}|{style.typed(model[to + 1..])}")
        }
      }
    }

    // This changes nothing, unless it's the paste over everything.
    expect draft.write("{style.typed(model)}|").meant() == model.map(speech => speech.speaker)
  }
}

// What a revision does to one line, and how it sets the line's apostrophe and inner marks.
type Fate = kept | reworded | deleted
data Revision { speaker: Player, fate: Fate, was_curled: Bool, is_curled: Bool }
type Revisions = List<Revision> where it.size <= 8

fn Delimiters.speech(self, words: Str, is_curled: Bool) -> Speech {
  inner = match (self, is_curled) {
    (:single, true) => "won’t say “no” now"
    (:single, false) => "won't say \"no\" now"
    (_, true) => "won’t say ‘no’ now"
    (_, false) => "won't say 'no' now"
  }

  Speech { words: "{words} {inner}" }
}

test "any pasted revision keeps the declaration of each line that it doesn't reword" (
  revisions: Revisions,
  old_style: Delimiters,
  new_style: Delimiters,
  is_reversed: Bool,
) {
  var were = List<Speech>(), are = List<Speech>()
  for at, line in revisions {
    were.push(old_style.speech("Old {at}", line.was_curled))
    match line.fate {
      :kept =>
        are.push(Speech { ..new_style.speech("Old {at}", line.is_curled), speaker: line.speaker })
      :reworded => are.push(new_style.speech("New {at}", line.is_curled))
      :deleted => {}
    }
  }

  if is_reversed { are.reverse() }
  var draft = Draft.declared("Rain.\n{old_style.typed(were)}", revisions.map(line => line.speaker))
  expect draft.write("Snow.\n{new_style.typed(are)}|", gesture: :paste).meant()
    == are.map(line => line.speaker)
  expect draft.dropped.lines.size == revisions.count(line => line.fate != :kept)
}

test "a paste counts a declaration that it replaces with a cut line's" {
  var draft = Draft.declared("“Yes.”\n“No.”", [1, each(1, 2)])
  _ = draft.write("|“No.”", gesture: :cut)
  expect draft.write("“Yes.”|", gesture: :paste).meant() == [1] and draft.dropped.lines.size == 1
}

test "and one whose line it swallows, but not one that was already out of sight" {
  var draft = Draft.declared("“Yes.”", [1])
  expect draft.write("«Well, |“Yes.”", gesture: :paste).meant() == [0]
    and draft.dropped.lines.size == 1
  expect draft.write("Rain.|", gesture: :paste).meant() == [] and draft.dropped.lines.size == 0
}

test "and one whose place is taken by another line that's meant for the same person" {
  var draft = Draft.declared("“Yes.”\n“No.”", [1, 1])
  expect draft.write("“No.”|", gesture: :paste).meant() == [1] and draft.dropped.lines.size == 1
}

test "a speech of several lines keeps its intent as one of a single line does" (style: Delimiters) {
  (opening, closing) = (style.opening, style.closing)
  verse = "{opening}Roses are red,\nviolets are blue,{closing} said Tom. {opening}So.{closing}\n"
  other = "{opening}No.{closing}\n"
  var draft = Draft.declared(verse + other, [1, 2, 3])
  expect draft.write(verse.replace("blue", "too blue|") + other).meant() == [1, 2, 3]
  expect draft.write(verse.replace("blue", "|blue") + other).meant() == [1, 2, 3]
  expect draft.write("|{other}", gesture: :cut).meant() == [3]
  expect draft.write("{other}{verse}|", gesture: :paste).meant() == [3, 1, 2]
  expect draft.write("Rain.\n{verse}{other}Snow.|", gesture: :paste).meant() == [1, 2, 3]
  expect draft.dropped.lines.size == 0
  expect draft.write("Hail.\n{other}Sleet.|", gesture: :paste).meant() == [3]
    and draft.dropped.lines.size == 2
}
