import ./samples

fn search_in(texts: [Text], query: Str) -> List<Bool> {
  var index = WordIndex.new()
  for text in texts { index.add(text) }
  index.search(query)
}

test "every word has to begin a word of the story" {
  texts: List<Text> = ["Firemen at the mill", "A bonfire by the mill", "Fire!"]
  expect search_in(texts, "fire") == [true, false, true]
  expect search_in(texts, " MILL, fir") == [true, false, false]
  expect search_in(texts, each("", " ?")) == [true, true, true]
}

test "case, accents and a broken line don't matter" {
  expect search_in(["Zoë’s CAFÉ ware-house"], each("zoe", "café", "Cafe", "warehouse", "house"))
    == [true]
}

type Word = fire | firemen | fir | mill | bonfire

test "it agrees with looking through every story" (stories: List<List<Word>>, query: List<Word>) {
  texts = stories.map(words => words.map(word => word.name).join(" "))
  expected = stories.map(words => {
    query.all(sought => words.any(word => word.name.starts_with(sought.name)))
  })

  expect search_in(texts, query.map(word => word.name).join(" ")) == expected
}

// A slash marks where a line of the file ends.
fn finds(query: Str, body: Str) -> Bool {
  archive = samples.archive_of("Published: 1927-01-06\nNews\n{body.replace("/", "\n")}")
  not archive.rows(:years, query).is_empty()
}

test "a broken word is found whole, and by its parts" {
  hyphen = each("-", "\u{2010}", "\u{2011}", "\u{ad}", "-\u{a0}")
  body = "The su{hyphen}/perin{hyphen}/tendent's dé{hyphen}/but"
  for query in ["superintendent", "super", "perin", "tendent", "debut", "but"] {
    expect finds(query, body)
  }

  expect not finds("thesu", body) and not finds("rintendent", body)
}

test "a broken word is found by what found it before, and through its other hyphens" {
  expect finds("perintendent", "su-/perin-/tendent")
  expect finds("twentyfive", "twenty-/five") and finds("twenty-five", "twen\u{2010}/ty\u{ad}/five")
  expect finds("tomorrow", "to-mor-/row") and finds("superintendent", "su\u{ad}perin-/tendent")
}

test "nothing is joined across a headline or a paragraph" {
  expect not finds("hydraulic", "the hy-//draulic company")
}
