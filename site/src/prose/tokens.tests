fn words(text: Str) -> Text { tokenize_all(text).map(token => token.word).join("|") }

expect words("Ruth’s _well-worn_ coat didn't fit--at all.")
  == "ruth|'s|well-worn|coat|didn't|fit|-|-|at|all|."

expect words("Mrs. J. Pell, said I.") == "mrs|j|pell|,|said|i|."
expect words("") == ""

expect tokenize_all("Mr. J. B... A Pell.").map(token => token.has_period)
  == [true, true, false, false, false, false]

expect sentences(tokenize_all("Dr. Watt sat... Why? Well,")).map(sentence => sentence.size)
  == [6, 2, 2]
