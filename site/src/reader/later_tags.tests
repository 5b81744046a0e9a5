// How far a tag reaches back, in its own paragraph and in a speech that runs on.
import ../fixtures { Beat, first_name, ida, ruth, story_of, tom }
import ./helpers { heard, on_ruths_turn, picked }

// Ways to begin a speech that don't say whose it is. Those that end a paragraph leave it open.
const open_paragraphs = ["“It began.\n", "“It rained.\n\n", "“Well.” It was late. “So it went.\n"]

const unnamed_lines = ["“C.” ", "“C,” she said. ", "“C,” she said, “and C.” ", "“C.” It was late. "]

type Picks = List<u8> where it.size <= 3

test "a tag later in the paragraph outranks the turn and an action" {
  expect on_ruths_turn("Ruth sat. “Well.” It was late. “No,” said Tom.").verdicts()[0]
    == :heard(tom.id, :same_paragraph)
  expect on_ruths_turn("Ruth sat. “Well.” It was late. “No,” he said.").verdicts()[0]
    == :heard(tom.id, :pronoun)
  expect on_ruths_turn("Ruth sat. “Well.” It was late. “No,” said Bo.").verdicts()[0]
    == :unclear(:stranger("Bo"))
}

test "a later tag says who “she” is, unless the paragraph has shown someone else" {
  expect on_ruths_turn("“C,” she said. “D,” Ida added.").speakers() == "Ida Ida"
  expect on_ruths_turn("Ruth frowned. “C,” she said. “D,” Ida added.").speakers() == "Ruth Ida"
  expect on_ruths_turn("“C,” he said. “D,” Ida added.").speakers() == "Tom Ida"
  expect on_ruths_turn("“C,” she said. “D,” said Tom. “E,” Ida added.").speakers() == "Ruth Tom Ida"
  expect on_ruths_turn("“Ida,” she said, “come here.” “No,” said Ida.").speakers()
    == "Ruth Ruth Ida"
}

test "an action shows someone else only if the pronoun could be theirs" {
  expect on_ruths_turn("{each("Tom", "She")} frowned. “C,” she said. “D,” Ida added.").speakers()
    == "Ida Ida"
  expect on_ruths_turn("Ruth frowned. Tom sat. “C,” she said. “D,” Ida added.").speakers()
    == "Ruth Ida"
  expect on_ruths_turn("“C,” said Ruth. “D,” she said. “E,” Ida added.").speakers()
    == "Ruth Ruth Ida"
}

test "a speech that isn't closed goes on in the next paragraph" {
  expect heard("“Go on,” said Ruth.\nTom said, “It was May.\n\n  “It rained.”\n“And?”").speakers()
    == "Ruth Tom Tom Ruth"
}

test "an open speech runs on only into a paragraph that begins with a quotation" {
  expect heard("Tom said, “It was May.\nRuth sat. “No.”").speakers() == "Tom Ruth"
}

test "a later paragraph's tag covers the start of its speech, but not across a break" {
  expect on_ruths_turn("“It was long ago.\n“Then it ended,” said Ida.").speakers() == "Ida Ida"
  expect on_ruths_turn("“It was long ago.\n* * *\n“Then it ended,” said Ida.").speakers()
    == "Ruth Ida"
}

test "any kind of tag covers an open speech" {
  expect on_ruths_turn("“Long ago.\n“Then,” he said.").speakers() == "Tom Tom"
  expect on_ruths_turn("“Long ago.\n“Then,” said {each("the porter", "Tom and Ida")}.").speakers()
    == "? ?"
}

test "it doesn't cover a paragraph that has its own tag or action, is closed or is cut off" {
  first = each(
    "Ruth sat. “Long ago.",
    "Ruth said, “Long ago.",
    "She said, “Long ago.",
    "“Long ago.”",
    "“Long ago.\nIt rained.",
  )
  expect on_ruths_turn("{first}\n“Then,” said Ida.").speakers() == "Ruth Ida"
  expect on_ruths_turn("“Long ago.\nIda said, “Then.”").speakers() == "Ruth Ida"
  expect on_ruths_turn("“Well,” it seemed, “long ago.\n“Then,” said Ida.").speakers() == "? ? Ida"
}

test "all of one speech goes to whom its last tag names, in any story" (
  beats: List<Beat>,
  paragraphs: Picks,
  lines: Picks,
) {
  story = "{story_of(beats)}\n"
  speech = picked(paragraphs, open_paragraphs) + picked(lines, unnamed_lines)
  for who in [ruth.id, ida.id] {
    found = heard("{story}{speech}“D,” {first_name(who)} added.").verdicts()
    expect found[heard(story).verdicts().size..].all(verdict => verdict.speaker() == who)
  }
}
