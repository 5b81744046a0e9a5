import ../fixtures { Beat, players, story_of }
import ../reader/reading { Reading }

// Why the last line, or one further back, is read as it is, after Ruth and then Tom have spoken.
fn why(beats: List<Beat>, back: Int = 0) -> Text {
  opening: List<Beat> = [:tagged(1), :tagged(2)]
  notes = review.notes_on(Reading(story_of(opening + beats), players).lines, Map(), :typical)
  explain(notes[notes.size - 1 - back], players)
}

test "a reason names the right people" {
  expect why([:bare, :bare])
    == "It’s Tom’s turn after Ruth Avery, but a reader has to count 2 turns to know it."
  expect why([:calls(3), :bare]) == "The line before calls Ida by name."
  expect why([:narrated(3), :bare]) == "The narration just before is about Ida."
  expect why([:silent(1), :bare]) == "Nobody answered, so Tom goes on."
  expect why([:unclosed, :tagged(3)], back: 1)
    == "This speech isn’t closed, and runs on to a tag that names Ida."
}

test "so does a doubt" {
  expect why([:tagged(3), :bare])
    == "Ruth Avery, Tom and Ida are all talking, so a reader can’t go by turns."
  expect why([:narrated(2), :bare])
    == "A reader expects Ruth Avery next, but the narration points to Tom."
  expect why([:bare, :calls(2)]) == "It’s Tom’s turn, yet the line is addressed to Tom."
  expect why([:stranger]) == "It seems to be “the porter”, who isn’t in your cast."
}

fn why_last(text: Str) -> Text {
  notes = review.notes_on(Reading(text, players).lines, Map(), :typical)
  explain(notes[notes.size - 1], players)
}

expect why_last("Ida and Tom sat.\n“Ready?” Ida asked.\n“No.”")
  == "Only Ida and Tom are there, so it’s Tom’s turn."

expect why_last("Ida turned to Tom. “Ready?”\n“No.”")
  == "The narration shows that the line before is said to Tom, which hands Tom the turn."
