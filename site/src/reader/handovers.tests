import ../fixtures { Beat, opening, story_of }
import ./helpers { heard }

// Who is heard in a text that comes while three are talking.
fn among_three(text: Str) -> Text {
  heard("{opening}\n“C,” said Ida.\n{text}").speakers().trim_prefix("Ruth Tom Ida ")
}

test "whoever a line is said to answers it, and then it's a crowd again" {
  paragraph = each(
    "Ruth turned to Tom. “Your turn.”",
    "“Go on,” said Ruth to Tom.",
    "“Will you?” Ruth asked him.",
    "Ruth looked at Tom. “Will you?”",
    "“Will you?” Ruth looked up at him.",
    "Ruth said quietly to Tom, “Go on.”",
    "“Go on,” Ruth told Tom.",
    "“Go on,” said Ruth, turning to Tom.",
    "Turning to Tom, Ruth said, “Go on.”",
    "Ruth rose and turned back to Tom. “Go on.”",
    "“Go on,” said Ruth. She turned to Tom.",
    "Ruth turned to Tom and said, “Go on.”",
  )
  expect among_three("{paragraph}\n“No.”\n“Why not?”") == "Ruth Tom ?"
}

test "a look needs a question, and the handover has to be the speaker's own, to one person" {
  paragraph = each(
    "Ruth looked at Tom. “He’s asleep.”",
    "Ida turned to Tom. “Go on,” said Ruth.",
    "“Go on,” said Ruth, and Ida turned to Tom.",
    "Ruth turned to Tom.\n“Go on,” said Ruth.",
    "“Go on,” said Ruth. Ida rose. She turned to Tom.",
    "Ruth didn’t look at Tom. “Will you?”",
    "“Will you?” Ruth asked, without looking at Tom.",
    "Ruth looked at Tom’s coat. “Will you?”",
    "Ruth looked at her watch. “Will you?”",
    "Ruth told Tom nothing. “Go on.”",
    "“Go on,” said Ruth to Tom and Ida.",
  )
  expect among_three("{paragraph}\n“No.”") == "Ruth ?"
}

test "“him” or “her” has to fit just one other person who's there" {
  expect among_three("“Will you?” Tom asked her.\n“No.”") == "Tom ?"
  expect among_three("“Will you?” Ruth asked her.\n“No.”") == "Ruth Ida"
  expect among_three("“Will you?” Ruth asked me.\n“No.”") == "Ruth Nick"
  expect among_three("“D,” I said. Ida left.\n“Will you?” Tom asked her.\n“No.”") == "Nick Tom Ruth"
  expect among_three("Ida sat by the doctor.\n“Will you?” Ruth asked him.\n“No.”") == "Ruth ?"
  expect heard("Ruth thought of Tom.\n“Will you?” Ruth asked him.\n“No.”").speakers() == "Ruth ?"
}

test "like a call, it shows who “she” isn't, and counts though its line is unclear" {
  expect among_three("{each("“Go,” she said to Ida.", "She turned to Ida. “Go.”")}\n“No.”")
    == "Ruth Ida"
  expect among_three("“Go,” she said to Tom.\n“No.”") == "? Tom"
}

test "the last one counts, and a name in the speech outranks one that leads into it" {
  expect among_three("“Hush,” said Ruth to Ida. She turned to Tom. “Go.”\n“No.”") == "Ruth Ruth Tom"
  expect among_three("“Thanks, Ida.” Ruth turned to Tom. “Go.”\n“No.”") == "Ruth Ruth Tom"
  expect among_three("Ruth turned to Tom. “Is he well, Ida?”\n“No.”") == "Ruth Ida"
}

test "it works like calling the name, in any story" (before: List<Beat>, after: List<Beat>) {
  (earlier, rest) = (story_of(before), story_of(after))
  expect heard("{earlier}\n“Go on,” said Ruth to Tom.\n{rest}").speakers()
    == heard("{earlier}\n“Go on, Tom,” said Ruth.\n{rest}").speakers()
}
