import ./samples { january, story_with_text }

const day_before: Shelf = :dated(january(5))

fn marked(pieces: [Piece]) -> Text {
  pieces.map(piece => if piece.is_phrase { "[{piece.text}]" } else { piece.text }).join("")
}

test "an excerpt is the words around the phrase, within its paragraph" {
  filler = "café ".repeat(30)
  story = story_with_text("Fire\nFirst.\n{filler}burned yesterday, not today, {filler}\nLast.")
  expect marked(excerpt(story, day_before))
    == "… {"café ".repeat(11)}burned [yesterday], not today, {"café ".repeat(10)}…"
  expect marked(excerpt(story_with_text("Fire\nA.\nIt was last night.\nB."), day_before))
    == "It was [last night]."
  expect excerpt(story_with_text("Fire yesterday"), day_before) == []
}

test "highlighting marks just the phrase, and loses no text" (before: Text, after: Text) {
  text = "Fire\n{before}. Yesterday. {after}"
  story = story_with_text(text)
  lines = [headline(story, day_before)] + body(story, day_before)
  expect lines.map(line => line.map(piece => piece.text).join("")).join("\n") == text
  expect lines.any(line => line.has(Piece { text: "Yesterday", is_phrase: true }))
  expect excerpt(story, day_before).any(piece => piece.is_phrase)
}

test "an excerpt never begins or ends inside a broken word" {
  word = "dé-\nbu\u{2010}\nta\u{ad}\u{a0} \n\u{a0} nte "
  for size in 0..25 {
    padding = "x".repeat(size)
    filler = word.repeat(9)
    paper = "Published: 1927-01-06\nBall\n{filler}{padding}, yesterday, {padding} {filler}"
    shown = marked(excerpt(samples.archive_of(paper).stories[0], day_before))
    expect shown.starts_with("… débutante ") and shown.ends_with(" débutante …")
  }
}

test "no part of a broken word is highlighted as a phrase" {
  paper =
    "Published: 1927-01-06\nNews\nSo yesterday\u{2010}\nish, so yester\u{2010}\nday\u{2010}\nA"
  expect marked(excerpt(samples.archive_of(paper).stories[0], day_before))
    == "So yesterdayish, so [yesterday]\u{2010} A"
}
