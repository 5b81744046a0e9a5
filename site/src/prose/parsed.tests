import ../fixtures { Beat, Player, players, story_of }

test "what was parsed before makes no difference" (
  before: List<Beat>,
  after: List<Beat>,
  cast_size: Player,
) {
  earlier = Parsed().revised(story_of(before), players[..cast_size + 1])
  text = story_of(after + before)
  expect earlier.revised(text, players) == Parsed().revised(text, players)
}
