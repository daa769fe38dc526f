import ./samples

fn day(year: Year, month: time.Month, number: time.Day) -> Shelf {
  :dated(:day(Date { year, month, day: number }))
}

fn listed(archive: Archive, page: Page) -> List<(Page, List<Text>)> {
  archive.rows(page).map(row => {
    (row.opens, row.stories.map(id => Text(archive.stories[id].article.headline())))
  })
}

test "stories are filed by when things happened, and not by when they were printed" {
  archive = samples.archive_of(samples.paper)
  expect listed(archive, :years) == [
    (:year(1926), ["Mill fire"]),
    (:year(1927), ["Dance planned", "Dance a success", "Seed catalogues"]),
  ]
  expect listed(archive, :year(1926))
    == [(:month(YearMonth { year: 1926, month: 12 }), ["Mill fire"])]
}

test "a month lists its days, and then the stories that give no date" {
  january = YearMonth { year: 1927, month: 1 }
  expect listed(samples.archive_of(samples.paper), :month(january)) == [
    (:shelf(day(1927, 1, 7)), ["Dance planned"]),
    (:shelf(day(1927, 1, 8)), ["Dance planned", "Dance a success"]),
    (:shelf(day(1927, 1, 15)), ["Dance planned"]),
    (:shelf(:undated(january)), ["Seed catalogues"]),
  ]
}

test "a story is on a day once, however often it names that day" {
  shelf = day(1926, 12, 31)
  expect listed(samples.archive_of(samples.paper), :shelf(shelf))
    == [(:story(shelf, 1), ["Mill fire"])]
}

test "a week that straddles New Year is listed in both years" {
  archive = samples.archive_of("Published: 1927-01-06\nThaw\nIt thawed last week.")
  week: Page = :shelf(:dated(:week(Date { year: 1926, month: 12, day: 27 })))
  expect archive.rows(:years).map(row => row.opens) == [:year(1926), :year(1927)]
  expect listed(archive, :month(YearMonth { year: 1926, month: 12 })) == [(week, ["Thaw"])]
  expect listed(archive, :month(YearMonth { year: 1927, month: 1 })) == [(week, ["Thaw"])]
}

test "a vague month or year has a row of its own, and is on no day" {
  archive = samples.archive_of("Published: 1927-01-06\nMill\nBought last year, sold last month.")
  december = YearMonth { year: 1926, month: 12 }
  expect archive.rows(:year(1926)).map(row => row.opens)
    == [:month(december), :shelf(:dated(:year(1926)))]
  expect listed(archive, :month(december)) == [(:shelf(:dated(:month(december))), ["Mill"])]
}

const wordings: [Str] = [
  "yesterday",
  "next Friday",
  "on Monday",
  "last week",
  "last month",
  "next year",
  "July 4",
  "the 31st of last month",
  "nothing of note",
]

// Follows every row down from a page, and collects the stories that it comes to.
fn reach(archive: Archive, page: Page, edit reached: Set<(Shelf, Size)>) {
  if page is :story(shelf, id) { reached.add((shelf, id)) }
  for row in archive.rows(page) { reach(archive, row.opens, edit reached) }
}

test "descending from the years reaches every story under each of its dates" (
  drafts: List<(u16, u8, u8)>,
) {
  var paper = "", expected = Set<(Shelf, Size)>(), reached = Set<(Shelf, Size)>()
  for (day, first, second) in drafts.first_items(8) {
    paper.add("Published: {Date.from_day_number(Int(day % 800) - 15_720)}\nNews\n")
    paper.add("{wordings[first % wordings.size]}; {wordings[second % wordings.size]}\n")
  }

  archive = samples.archive_of(paper)
  expect archive.stories.size == min(drafts.size, 8)
  for id, story in archive.stories {
    if story.mentions.is_empty() {
      expected.add((:undated(story.article.published.year_month()), id))
    }

    for mention in story.mentions {
      for when in mention.dating.readings { expected.add((:dated(when), id)) }
    }
  }

  reach(archive, :years, edit reached)
  expect reached == expected
}
