import ../fixtures { Beat, Player, players, story_of }
import ../reader/reading { Reading }

test "the rows spell the text exactly, and highlight each quotation once" (
  beats: List<Beat>,
  noise: Text,
) {
  text = story_of(beats) + noise + story_of(beats)
  read = Reading(text, players)
  rows = rows_of(text, read.passages, review.notes_on(read.lines, Map(), :typical), players)

  expect rows.map(row => row.pieces.map(piece => piece.text).join("")).join("\n") == text
  expect rows.flat_map(row => row.pieces.filter_map(piece => piece.highlight?.number))
    == List.filled_by(read.lines.size, number => number)
  expect Set.of(rows.map(row => row.id)).size == rows.size
}

test "whoever is in the cast, a quotation has one of their tints or is marked as unclear" (
  beats: List<Beat>,
  left_out: List<Player>,
) {
  (text, cast) =
    (story_of(beats), players.filter(player => not left_out.any(id => id == player.id)))
  read = Reading(text, cast)
  for row in rows_of(text, read.passages, review.notes_on(read.lines, Map(), :typical), cast) {
    for highlight in row.pieces.filter_map(piece => piece.highlight) {
      expect (highlight.speaker is none) == (highlight.standing is :unclear | :left_open)
    }
  }
}
