import ../fixtures { players, ruth }
import ../reader/reading { Reading }

fn portrait(text: Str) -> Portrait {
  portrait_of(
    ruth.id,
    review.notes_on(Reading(text, players).lines, Map(), :typical),
    Names(players),
  )
}

test "favorites are repeated and her own, and are neither names nor common words" {
  found = portrait("""
    “Really, Tom, the tea’s cold. Really cold, Tom,” said Ruth.
    “Tea, tea, tea. It is really not so very bad at all,” said Tom.
    “Really? The tea?”
    """)
  expect found.favorites == [
    Favorite { word: "really", uses: 3, elsewhere: 1 },
    Favorite { word: "cold", uses: 2, elsewhere: 0 },
  ]
  expect found.word_count == 11 and found.questions == 1
}

test "someone who talks alone still has favorites" {
  expect portrait("“Rain, rain,” said Ruth.").favorites.map(it => it.word) == ["rain"]
}

expect portrait("") == Portrait { word_count: 0, questions: 0, favorites: [] }
