// A line whose tag the page can't read.
import ../fixtures { Beat, ruth, story_of, tom }
import ./helpers { heard, made_up_verb, on_ruths_turn }

test "a line whose tag can't be read doesn't go by turn" {
  expect on_ruths_turn(each("“No,” the waiter spat.", "“No,” spat the waiter.")).verdicts()
    is [:unclear(_)]
}

test "nothing in an earlier paragraph decides a line whose tag can't be read" (
  beats: List<Beat>,
  letters: List<u8>,
) {
  verb = made_up_verb(letters)
  for unread in [
    "the waiter {verb}",
    "{verb} the waiter",
    "someone {verb}",
    "it {verb}",
    "{verb}",
  ] {
    for ending in [",", "?", "!", "—", "…"] {
      expect heard("{story_of(beats)}\n“No{ending}” {unread}.").verdicts().last()
        == :unclear(:unread_tag)
    }
  }
}

test "the rest of its paragraph can still show who has a line with an unread tag" {
  text = each(
    "Tom stood. “No,” was all that came out.",
    "“No,” was all that came out. Tom stood.",
    "“Here,” and Tom threw the key.",
  )
  expect on_ruths_turn(text).verdicts() == [:heard(tom.id, :action)]
  expect heard("“Well,” said Tom. “No,” it seemed.").speakers() == "Tom Tom"
  expect heard("“No,” and then, “never,” said Tom.").speakers() == "Tom Tom"
}

test "a bystander doesn't show it, and nor does a line that has only its turn" {
  text = each(
    "“No,” the waiter spat, and Tom flinched.",
    "“No,” Ruth heard from the hall.",
    "“No”, the waiter spat.",
    "“Here,” and a key fell.",
    "“Well.” A pause. “No,” the waiter spat.",
    "“No,” the waiter spat, “never.”",
  )
  expect on_ruths_turn(text).verdicts().all(verdict => verdict == :unclear(:unread_tag))
}

test "a line keeps its turn if no comma ties it to the words after it" {
  text = each("“No,”", "“No.” A door slammed.", "“No!” It was late.")
  expect on_ruths_turn(text).verdicts() == [:heard(ruth.id, :turn_taking(:member(tom.id)))]
}
