fn texts(contents: Str) -> List<Text> { parse("a.txt", contents).articles.map(each => each.text) }

test "a file holds several articles, each with its own date" {
  parsed = parse("a.txt", "Published: 1927-01-07\nFire\nIt burned.\n\npublished:1977-02-03\nFair\n")
  expect parsed.skipped == []
  expect parsed.articles.map(each => "{each.published} {each.headline()} {each.line}")
    == ["1927-01-07 Fire 1", "1977-02-03 Fair 5"]
}

test "lines are joined into paragraphs" {
  expect texts("Published: 1927-01-07\n\nFire\nlast\n  Tuesday, or to-\nday.\n\n\nMore -\nlater.")
    == ["Fire\nlast Tuesday, or to-day.\nMore - later."]
}

test "a file from Windows reads the same" {
  expect texts("\u{feff}Published: 1927-01-07\r\nFire\r\nIt burned.\r\n") == ["Fire\nIt burned."]
}

test "files from Windows that were joined into one keep their articles apart" {
  parsed =
    parse("a.txt", "\u{feff}Published: 1927-01-07\r\nFire\r\n\u{feff}Published: 1977-02-03\r\nFair")
  expect parsed.articles.map(each => "{each.published} {each.text}")
    == ["1927-01-07 Fire", "1977-02-03 Fair"]
}

test "each faulty part is reported, and the rest is kept" {
  parsed = parse(
    "a.txt",
    "\nstray\nPublished: 1927-02-29\nLost\nPublished: 1927-03-01\n\nPublished: 1928-02-29\nKept",
  )
  expect parsed.articles.map(each => each.text) == ["Kept"]
  expect parsed.skipped == [
    Skipped { line: 2, fault: :no_date },
    Skipped { line: 3, fault: :bad_date },
    Skipped { line: 5, fault: :no_text },
  ]
}

expect parse("a.txt", "") == Parsed {}

test "every date line gives an article or a report" (sections: List<(Date?, Text)>) {
  var contents = "", count = 0
  for (date, text) in sections {
    contents.add(if date is some(day) { "Published: {day}\n" } else { "Published: soon\n" })
    contents.add("{text.replace(":", "").replace("-", "")}\n")
    count += 1
  }

  parsed = parse("a.txt", contents)
  expect parsed.articles.size + parsed.skipped.size == count
}

test "a file that doesn't end its last line doesn't swallow the one that's joined to it" {
  parsed = parse("a.txt", "Published: 1927-01-07\nFire\nIt burned.Published: 1977-02-03\nFair")
  expect parsed.articles.map(each => "{each.published} {each.text}")
    == ["1927-01-07 Fire\nIt burned.", "1977-02-03 Fair"]
}

// Editors differ in how they end a file, and in what they put at its beginning.
table Seam      | ending: Str | opening: Str {
  plain         | "\n"        | ""
  windows       | "\r\n"      | "\u{feff}"
  unended       | ""          | ""
  notepad       | ""          | "\u{feff}"
  trailing      | " "         | ""
  hard_indented | "\n"        | "\u{a0}"
}

test "files that are joined have the same articles as they do apart" (
  files: List<(Date, Seam, Bool)>,
) {
  var joined = "", expected = List<(Date, Text)>()
  for at, (date, seam, has_body) in files {
    text = if has_body { "Item {at}\nIt was first published: 1902" } else { "Item {at}" }
    joined.add("{seam.opening}Published: {date}\n{text}{seam.ending}")
    expected.push((date, text))
  }

  parsed = parse("a.txt", joined)
  expect parsed.articles.map(each => (each.published, each.text)) == expected
  expect parsed.skipped == []
}

test "a mistyped date line never becomes part of the article above it" (date: Date) {
  label = each("Published ", "Published : ", "PUBLISHED:\u{a0}", "\u{1a}Published: ")
  field = each("{date}", "{date.year}-13-01")
  parsed = parse("a.txt", "Published: 1927-01-07\nFire\n{label}{field}\nFair")
  expect not parsed.articles[0].text.contains("Fair")
  expect parsed.articles.size + parsed.skipped.size == 2
}

expect texts("Published: 1927-01-07\nBooks\nPublished--") == ["Books\nPublished--"]

test "a word that ends its line with a soft hyphen, or a ligature and a hyphen, is joined up" {
  (opening, closing) = each(("be\u{ad}", "fore"), ("ye\u{fb06}-", "erday"))
  expect parse("a.txt", "Published: 1927-01-06\nNews\n{opening}\n{closing}").articles[0].text
    == "News\n{opening}{closing}"
}

fn letters_of(text: Str) -> List<Char> {
  text.char_list().filter(char => unicode.is_letter(char) or char.is_digit())
}

test "no letter is added or lost, whatever the lines have" (drawn: List<(Text, u8)>, day: Date) {
  endings: [Str] = ["", "-", "a-", "é\u{2010} ", " twenty\u{ad}"]
  lines = drawn.map(((text, ending)) => text + endings[ending % 5])
  (text, edges) = join_paragraphs(lines.map(line => line[..]))
  breaks = line_breaks.find(text, edges)
  article = Article { published: day, text, breaks, file: "a.txt", line: 1 }
  expect letters_of(article.whole(0, text.size)) == letters_of(lines.join(""))
}
