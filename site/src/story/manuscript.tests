import ../fixtures { Beat, players, story_of }
import ../reader/reading { Reading }

type Draft { manuscript: Manuscript, cuttings: List<Cutting> = [] }

// Begins with one speaker meant for each line, where 0 is for none.
fn Draft.new(text: Str, speakers: [Int]) -> Draft {
  var manuscript = Manuscript("", text, players)
  for index, line in Reading(text, players).lines {
    if speakers[index] != 0 {
      manuscript.declare(line.span.start, :character(speakers[index]))
    }
  }

  Draft { manuscript }
}

// The caret ends up at the bar. Returns whom each line is then meant for.
fn Draft.write(edit self, with_caret: Str) -> List<Int> {
  text = with_caret.replace("|", "")
  splice = Splice.between(@manuscript.text, text, with_caret.cut('|').0.size)
  @manuscript.rewrite(text, splice, edit @cuttings)
  Reading(text, players).lines.map(line => {
    if @manuscript.intents.get(line.span.start) is some(:character(id)) { id } else { 0 }
  })
}

test "an intent stays with a line whose words are changed" {
  var draft = Draft("“Yes.”\n“No.”", [1, 2])
  expect draft.write("“Yes, déjà|.”\n“No.”") == [1, 2]
}

test "an intent isn't taken by a line that's typed just before its own" {
  var draft = Draft("“Yes.”", [1])
  _ = draft.write("“|“Yes.”")
  expect draft.write("“Yes.”\n|“Yes.”") == [0, 1]
}

test "an intent goes with a line that's cut and pasted" {
  var draft = Draft("“Yes.”\n“No.”\n", [1, 2])
  expect draft.write("|“No.”\n") == [2]
  expect draft.write("“No.”\n“Yes.”\n|") == [2, 1]
}

test "an intent survives its opening mark being typed again" {
  var draft = Draft("\"Yes.\"", [1])
  _ = draft.write("|Yes.\"")
  expect draft.write("“|Yes.\"") == [1]
}

test "intents survive a revision that's pasted over everything" {
  var draft = Draft("“Yes.”\n“No.”\n“Yes.”\n“Gone.”", [1, 0, 2, 3])
  expect draft.write("“New.”\n“Yes.”\nRain fell.\n“No.”\n“Yes.”|") == [0, 1, 0, 2]
}

test "a line doesn't come back meant for someone who has been removed" {
  var draft = Draft("“Yes.”\n“No.”", [1, 2])
  _ = draft.write("|")
  draft.manuscript.remove_character(1)
  expect draft.write("“Yes.”\n“No.”|") == [0, 2]
}

test "writing above and below a line never moves its intent" (
  above: List<Beat>,
  below: List<Beat>,
) {
  var draft = Draft("“Yes.”", [2])
  lines_above = draft.write("{story_of(above)}\n|“Yes.”").size - 1
  meant = draft.write("{story_of(above)}\n“Yes.”\n{story_of(below)}|")
  expect meant[lines_above] == 2 and meant.sum() == 2
}
