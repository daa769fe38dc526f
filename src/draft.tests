import ./samples { january }

const monday = Date { year: 2027, month: 1, day: 4 }

fn with_everything_kept(archive: Archive) -> MarkBook {
  var book = MarkBook.new()
  for story in archive.stories {
    dates = story.mentions.flat_map(mention => copy mention.dating.readings)
    book.put(story.article, Marks { kept: Set.of(dates.filter(when => when is not :year(_))) })
  }

  book
}

fn draft_of(paper: Str, week: Date = monday) -> Text {
  archive = samples.archive_of(paper)
  text(archive, with_everything_kept(archive), week) else ""
}

// The lines of the last item, after its source.
fn quotes(article: Str) -> List<Text> {
  draft = draft_of("Published: 1927-01-06\n{article}")
  draft.lines()[5..].map(line => Text(line))
}

test "an item quotes each paragraph that has its date, once, or else the first" {
  expect quotes("Fire\nOne.\n\nIt was yesterday, yes,\nyesterday.\n\nTwo.\n\nAll of Jan. 5.")
    == ["It was yesterday, yes, yesterday.", "All of Jan. 5."]
  expect quotes("Fire yesterday\nOne.\n\nTwo.") == ["One."]
  expect quotes("Fire yesterday\nOne.\n\nAll of Jan. 5.") == ["All of Jan. 5."]
  expect quotes("Fire yesterday") == []
}

test "identical articles are one item, which cites the first" {
  expect draft_of("Published: 1927-01-06\nDance tonight\nCome.\n".repeat(2)).lines() == [
    "100 years ago: 4–10 January 1927",
    "",
    "Thursday 6 January 1927",
    "Dance tonight",
    "Printed at the time, published 6 January 1927 (paper.txt, line 1)",
    "Come.",
  ]
}

test "items go by anniversary, then by days, weeks and months, and then as on their page" {
  paper = """
    Published: 1927-03-03
    #9: In February 1927, and not in March 1927 or on Feb. 7
    Published: 1927-03-04
    #8: In January 1927
    Published: 1927-02-03
    #7: This week
    Published: 1927-02-04
    #6: Last week
    Published: 1927-02-03
    #4: Feb. 2
    Published: 1927-02-03
    #5: Feb. 2
    Published: 1927-01-27
    #3: Feb. 2
    Published: 1927-02-10
    #2: Jan. 29
    Published: 1977-02-03
    #1: Today
    Published: 2002-02-03
    #0: Today
    """

  draft = draft_of(paper, Date { year: 2027, month: 1, day: 29 })
  expect draft.lines().filter_map(line => (try line.strip_prefix("#"))[..1].to_int())
    == [0, 1, 2, 3, 4, 5, 6, 7, 8, 9]
}

test "a kept date that the article no longer has is left out" {
  archive = samples.archive_of("Published: 1927-01-06\nFire yesterday")
  var book = MarkBook.new()
  book.put(archive.stories[0].article, Marks { kept: Set.of([january(7)]) })
  expect text(archive, book, monday) is none
}

test "of copies whose broken words give them different dates, the first with a date stands for it" {
  paper = ["yes-ter-day, and to-day", "yes-\nter-\nday, and to-day", "yes-\nter-\nday, and to-day"]
    .map(words => "Published: 1927-01-06\nFire\nIt burned {words}.\n")
    .join("")
  archive = samples.archive_of(paper)
  draft = text(archive, with_everything_kept(archive), monday) else ""
  expect draft.lines().filter(line => line.contains("paper.txt")) == [
    "Later report, published 6 January 1927 (paper.txt, line 4)",
    "Printed at the time, published 6 January 1927 (paper.txt, line 1)",
  ]
}
