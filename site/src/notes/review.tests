import ../fixtures { Beat, players, story_of }
import ../reader/reading { Reading }

const opening: List<Beat> = [:tagged(1), :tagged(2)]

// The last line is the one that's meant for someone.
fn review(text: Str, meant: Meant? = none, attention: Attention = :typical) -> List<Note> {
  lines = Reading(text, players).lines
  var intents = Map<Int, Meant>()
  if meant is some(chosen) { intents[lines[lines.size - 1].span.start] = chosen }
  notes_on(lines, intents, attention)
}

test "a line is misread only if the reader hears someone other than was meant" {
  text = story_of(opening + [:bare])
  expect review(text)[2].standing == :clear
  expect review(text, meant: :character(1))[2].standing == :clear
  expect review(text, meant: :character(2))[2].standing == :misread
  expect review(text, meant: :character(2))[2].owner() == 2
}

test "a phrase or an anonymous line is left open, unless it's meant for someone" {
  expect review(story_of([:phrase]))[0].standing == :left_open
  expect review(story_of([:bare]), meant: :no_one)[0].standing == :left_open
  expect review(story_of([:phrase]), meant: :character(1))[0].standing == :unclear
}

test "a long run of bare turns is flagged each time that it outlasts the reader" {
  text = story_of(opening + List.filled(12, Beat.bare))
  expect spots_in(review(text)).map(spot => spot.number) == [7, 13]
  expect spots_in(review(text, attention: :drowsy)).map(spot => spot.number) == [5, 9, 13]
  expect spots_in(review(text, attention: :attentive)).map(spot => spot.number) == [10]
}

test "a run of unclear lines is one spot, up to a scene break or a declared line" {
  spots = spots_in(review("“A.”\n“B.”\n“C.”\n***\n“D.”\n“E.”", meant: :character(1)))
  expect spots.map(spot => (spot.number, spot.knock_on)) == [(0, 2), (3, 0), (4, 0)]
}
