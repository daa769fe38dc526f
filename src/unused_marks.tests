import ./marks { Marks, PhraseId }
import ./samples { january }

test "a mark is unused if its article no longer has its date" {
  archive = samples.archive_of("Published: 1927-01-06\nFair\nNext Friday and Saturday.")
  var book = MarkBook.new()
  book.put(archive.stories[0].article, Marks {
    kept: Set.of([january(7), january(9)]),
    settled: Map.of_pairs([
      (PhraseId { start: 5, nth: 0 }, january(7)),
      (PhraseId { start: 5, nth: 1 }, january(22)),
      (PhraseId { start: 5, nth: 2 }, january(22)),
    ]),
  })

  expect list(book, archive) == [
    "Fair, published 6 January 1927: kept under Sunday 9 January 1927",
    "Fair, published 6 January 1927: settled on Saturday 22 January 1927",
  ]
}

test "the same text on another day is another article" {
  (one, other) = (
    samples.archive_of("Published: 1927-01-06\nFair\nIt is Jan. 14."),
    samples.archive_of("Published: 1927-01-07\nFair\nIt is Jan. 14."),
  )
  var book = MarkBook.new()
  book.put(one.stories[0].article, Marks { kept: Set.of([january(14)]) })
  expect list(book, one) == [] and list(book, other).size == 1
  expect book.as_saved(other.stories[0].article) == Marks {}
}

test "a mark is in use if any copy of its article has its date" {
  copies =
    ["yes-ter-day", "yes-\nter-\nday"].map(word => "Published: 1927-01-06\nFire\nOf {word}\n")
  archive = samples.archive_of(each(copies, copies.reversed()).join(""))
  var book = MarkBook.new()
  book.put(archive.stories[0].article, Marks { kept: Set.of([january(5)]) })
  expect list(book, archive) == []
}
