import ../fixtures { Beat, story_of, tom }
import ./helpers { heard, on_ruths_turn, picked }

const answers = [
  "“<N>,” she said.", "“<N>!”", "“<N>?” said Ruth.", "She hesitated. “<N>…”",
  "“<N>,” she said. “I’m sure.”", "Ida said, “<N>!”", "\n“<N>,” he said.",
]

test "a name that answers a question calls nobody" {
  expect heard("Ruth came to the desk.\n“Name?” asked Tom.\n“Ruth,” she said.").speakers()
    == "Tom Ruth"
  expect heard("“Who did it?” asked Ida.\n“Tom,” said Ruth.\n“Never!”").speakers() == "Ida Ruth Ida"
  expect heard("“It’s late,” said Ida.\n“Tom,” said Ruth.\n“What?”").speakers() == "Ida Ruth Tom"
}

test "after a question, a lone name reads as any other word would, in any story" (
  before: List<Beat>,
  pick: u8,
  after: Beat,
) {
  for question in ["“Who?” I asked.", "“Well,” I said. “Who?!” I waited."] {
    story = "{story_of(before)}\n{question}\n{picked([pick], answers)}\n“No.”\n{after.text()}"
    for name in ["Ruth", "Tom", "Mrs. Pell"] {
      expect heard(story.replace("<N>", name)).verdicts()
        == heard(story.replace("<N>", "Nobody")).verdicts()
    }
  }
}

test "the asker's own name is still a call" {
  expect heard("“Ready?” asked Ruth.\n“Ruth,” she said.").speakers() == "Ruth Ida"
  expect on_ruths_turn("“Why?” asked Ida.\n“Ida!” said Tom. “Stop.”\n“No.”").speakers()
    == "Ida Tom Tom Ida"
}

test "so is a name that isn't the whole line, or isn't straight after someone else's question" {
  rest = each(
    "\n“Tom, come here,” said Ruth.",
    "\n“Tom,” said Ruth, “come here.”",
    "\n“Nick,” said Ruth. “Wasn’t it, Tom?”",
    "\nAn hour passed.\n“Tom,” said Ruth.",
    "\n* * *\n“Tom,” said Ruth.",
    " “Tom!”",
  )
  expect heard("“Who?” asked Ida.{rest}\n“What?”").verdicts().last() == :heard(tom.id, :answer)
}

test "an answer may share its question's paragraph" {
  expect heard("Ruth came in.\n“Name?” asked Tom. “Ruth,” she said.").speakers() == "Tom Ruth"
}

test "a later tag reaches back to an answer, but not to a call" {
  expect on_ruths_turn("“Name?” asked Tom.\n“Ida,” she said. “From Hull,” Ida added.").speakers()
    == "Tom Ida Ida"
  expect on_ruths_turn("“Ida,” she said. “What?” Ida asked.").speakers() == "Ruth Ida"
}
