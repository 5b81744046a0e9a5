import ../fixtures { players }
import ./helpers { heard }

test "a conversation is followed through its tags, actions, names and turns" {
  text = """
    Ruth put down the kettle.

    “Where were you, Tom?”

    “Out.”

    “Out where?”

    Tom said nothing.

    “I waited.”

    Ida came in. “Tea?”

    “Please.”
    """
  expect heard(text).speakers() == "Ruth Tom Ruth Ruth Ida ?"
}

test "the passages of any text cover all of it" (text: Text) {
  expect Reading(text, players).passages.map(passage => passage.span.cut_from(text)).join("\n")
    == text
}

test "the caret is near a quotation of its own paragraph, or none" {
  reading = Reading("So: \"A.\" x \"B.\"\nRain.", players)
  expect [0, 9, 11, 15, 16, 99].map(at => reading.line_near(at) else -1) == [0, 0, 1, 1, -1, -1]
}

test "narration belongs to the scene on its own side of a break" {
  reading = Reading("\"A.\"\nRain.\n***\nSnow.\n\"B.\"", players)
  expect [6, 16].map(at => reading.scene_near(at) else -1) == [0, 1]
  expect Reading("Rain.", players).scene_near(0) is none
}
