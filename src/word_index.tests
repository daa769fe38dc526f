fn search_in(texts: [Text], query: Str) -> List<Bool> {
  var index = WordIndex.new()
  for text in texts { index.add(text) }
  index.search(query)
}

test "every word has to begin a word of the story" {
  texts: List<Text> = ["Firemen at the mill", "A bonfire by the mill", "Fire!"]
  expect search_in(texts, "fire") == [true, false, true]
  expect search_in(texts, " MILL, fir") == [true, false, false]
  expect search_in(texts, each("", " ?")) == [true, true, true]
}

test "case, accents and a broken line don't matter" {
  expect search_in(["Zoë’s CAFÉ ware-house"], each("zoe", "café", "Cafe", "warehouse", "house"))
    == [true]
}

type Word = fire | firemen | fir | mill | bonfire

test "it agrees with looking through every story" (stories: List<List<Word>>, query: List<Word>) {
  texts = stories.map(words => words.map(word => word.name).join(" "))
  expected = stories.map(words => {
    query.all(sought => words.any(word => word.name.starts_with(sought.name)))
  })

  expect search_in(texts, query.map(word => word.name).join(" ")) == expected
}
