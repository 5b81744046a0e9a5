// What leaving and coming back do to the turns.
import ../fixtures { ruth, tom }
import ./helpers { heard, on_ruths_turn }

test "nobody takes a turn after leaving, however the exit names them" {
  exit = each(
    "Ruth left the room.",
    "She left the room.",
    "Ida and Ruth went upstairs.",
    "“C,” she said, and left.\n“D,” said Tom.",
  )
  expect on_ruths_turn("{exit}\n“E.”").verdicts().last() is some(:unclear(_))
}

test "nobody takes a turn after leaving in company, in mid-sentence or in a second clause" {
  exit = each(
    "Everyone left.",
    "I sat down. They left.",
    "Ruth left, slamming the door.",
    "“C,” said Tom, and Ruth left the room.",
  )
  expect on_ruths_turn("{exit}\n“D.”").verdicts().last() is some(:unclear(_))
}

test "whoever leaves has no turn, wherever the sentence says so and however it goes on" {
  frame = each(
    "<X>.",
    "<X>, slamming the door.",
    "<X> quietly; it was late.",
    "<X> and the door banged.",
    "Tom sat down and <X>.",
    "Tom said nothing, and <X>.",
    "After <X>, Tom sat down.",
    "Tom waited until <X>.",
    "“C,” said Tom, and <X>.",
    "“C,” said Tom as <X>.",
  )
  for subject in ["Ruth", "she", "Ruth and I", "we", "they", "they both", "everyone"] {
    for (deed, is_exit) in [
      ("left", true), ("had gone", true), ("left the kitchen", true), ("left without a word", true),
      ("rose and went out", true), ("left the key", false), ("never left", false),
      ("had gone pale", false),
    ] {
      narration = frame.replace("<X>", "{subject} {deed}")
      last = on_ruths_turn("{narration}\n“D,” said Tom.\n“E.”").verdicts().last()
      is_together = subject is "we" | "they" | "they both"
      expect (last?.speaker() != ruth.id) == (is_exit and not is_together)

      // With the narrator there too, "they" isn't all of them.
      if subject.starts_with("they") {
        watched = on_ruths_turn("I sat down.\n{narration}\n“D,” said Tom.\n“E.”").verdicts().last()
        expect (watched?.speaker() != ruth.id) == is_exit
      }
    }
  }
}

test "a stranger who has left is nobody's partner" {
  exit = each("“A,” said the porter, and left.", "“A,” said the porter.\nThe porter left the room.")
  expect heard("{exit}\n“B,” said Ruth.\n“C.”\n“D.”").verdicts()[2..]
    == [:unclear(:open_floor), :unclear(:open_floor)]
  expect on_ruths_turn("The last man left said, “C.”").verdicts()
    == [:unclear(:stranger("the last man left"))]
}

test "an exit counts in the middle of a paragraph of speech too" {
  exit = each("Ruth left the room.", "She left the room.")
  expect on_ruths_turn("“C,” said Tom. {exit} “D,” said Tom.\n“E.”").verdicts()[2] is :unclear(_)
}

test "turn-taking goes on past someone else's exit, or once the one who may have left speaks" {
  between = each(
    "The light went out.",
    "Her voice was gone.\nIt was late.",
    "She left the room.\n“C,” said Ruth.\n“D,” said Tom.",
  )
  expect on_ruths_turn("{between}\n“E.”").verdicts().last()
    == :heard(ruth.id, :turn_taking(:member(tom.id)))
}

test "someone who has left doesn't go on, or answer what was asked before" {
  text = each(
    "“C,” said Ruth, and left the room.\nTom said nothing.\n“D.”",
    "“C,” she said, and left the room.\nTom said nothing.\n“D.”",
    "“Go, Tom.”\nHe left the room.\n“D.”",
  )
  expect on_ruths_turn(text).verdicts()[1] == :unclear(:open_floor)
}

test "someone who's asked and then leaves by name doesn't answer" {
  expect on_ruths_turn("“Go, Tom.”\nTom left the room.\n“D.”").verdicts()[1]
    == :unclear(:alone(:member(ruth.id)))
}

test "the scene goes with two who leave together" {
  exit = each("Ruth and Tom walked out into the garden.", "They left the house.")
  expect on_ruths_turn("{exit}\n“C.”\n“D.”").speakers() == "Ruth Tom"
}

test "whoever comes back takes turns again, but not one who's only stared after" {
  rest = "\n“C,” said Ruth.\n“D.”"
  expect on_ruths_turn("{each("Tom", "He")} went out and came back.{rest}").speakers() == "Ruth Tom"
  expect on_ruths_turn("Tom left the room. Ruth stared after Tom.{rest}").speakers() == "Ruth ?"
}
