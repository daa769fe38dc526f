import ./samples

fn day(year: Year, month: time.Month, number: time.Day) -> Shelf {
  :dated(:day(Date { year, month, day: number }))
}

fn listed(archive: Archive, page: Page) -> List<(Page, List<Text>)> {
  archive.rows(page).map(row => {
    (row.opens, row.stories.map(id => Text(archive.stories[id].article.headline())))
  })
}

test "stories are filed by when things happened, and not by when they were printed" {
  archive = samples.archive_of(samples.paper)
  expect listed(archive, :years) == [
    (:year(1926), ["Mill fire"]),
    (:year(1927), ["Dance planned", "Dance a success", "Seed catalogues"]),
  ]
  expect listed(archive, :year(1926))
    == [(:month(YearMonth { year: 1926, month: 12 }), ["Mill fire"])]
}

test "a month lists its days, and then the stories that give no date" {
  january = YearMonth { year: 1927, month: 1 }
  expect listed(samples.archive_of(samples.paper), :month(january)) == [
    (:shelf(day(1927, 1, 7)), ["Dance planned"]),
    (:shelf(day(1927, 1, 8)), ["Dance planned", "Dance a success"]),
    (:shelf(day(1927, 1, 15)), ["Dance planned"]),
    (:shelf(:undated(january)), ["Seed catalogues"]),
  ]
}

test "a story is on a day once, however often it names that day" {
  shelf = day(1926, 12, 31)
  expect listed(samples.archive_of(samples.paper), :shelf(shelf))
    == [(:story(shelf, 1), ["Mill fire"])]
}

test "a week that straddles New Year is listed in both years" {
  archive = samples.archive_of("Published: 1927-01-06\nThaw\nIt thawed last week.")
  week: Page = :shelf(:dated(:week(Date { year: 1926, month: 12, day: 27 })))
  expect archive.rows(:years).map(row => row.opens) == [:year(1926), :year(1927)]
  expect listed(archive, :month(YearMonth { year: 1926, month: 12 })) == [(week, ["Thaw"])]
  expect listed(archive, :month(YearMonth { year: 1927, month: 1 })) == [(week, ["Thaw"])]
}

test "a vague month or year has a row of its own, and is on no day" {
  archive = samples.archive_of("Published: 1927-01-06\nMill\nBought last year, sold last month.")
  december = YearMonth { year: 1926, month: 12 }
  expect archive.rows(:year(1926)).map(row => row.opens)
    == [:month(december), :shelf(:dated(:year(1926)))]
  expect listed(archive, :month(december)) == [(:shelf(:dated(:month(december))), ["Mill"])]
}
