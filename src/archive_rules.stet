// Which stories each page lists. These are only for the claims, and share nothing with the code
// that makes the lists.
part of archive

spec fn lists(rows: [Row], below: Page, id: Int) -> Bool {
  any row in rows {
    row.opens == below and any listed in row.stories { listed == id }
  }
}

spec fn is_grouped(groups: Groups, below: Page, id: Size) -> Bool {
  groups.get(below) is some(ids) and ids.has(id)
}

// Whether `page` should have this story in its row for `below`.
spec fn belongs(story: Story, id: Int, page: Page, below: Page) -> Bool {
  match page {
    :story(_, _) => false
    :shelf(shelf) =>
      below is :story(same, number) and same == shelf and number == id and story.is_on(shelf)
    else => is_below(story, page, below)
  }
}

spec fn is_below(story: Story, page: Page, below: Page) -> Bool {
  any shelf: Shelf { story.is_on(shelf) and is_on_the_way(page, below, shelf) }
}

// Whether going from `page` to `below` is a step toward this shelf.
spec fn is_on_the_way(page: Page, below: Page, shelf: Shelf) -> Bool {
  match (page, below) {
    (:years, :year(year)) => is_in_year(shelf, year)
    (:year(year), :month(month)) => month.year == year and is_in_month(shelf, month)
    (:year(year), :shelf(listed)) => listed == shelf and shelf == :dated(:year(year))
    (:month(month), :shelf(listed)) => listed == shelf and is_in_month(shelf, month)
    (:anniversary(week), :shelf(listed)) =>
      listed == shelf and shelf is :dated(when) and week.includes(when)
    else => false
  }
}

spec fn is_in_year(shelf: Shelf, year: Int) -> Bool {
  match shelf {
    :dated(:day(date)) => date.year == year
    :dated(:week(monday)) => monday.year == year or monday.plus_days(6)?.year == year
    :dated(:month(month)) | :undated(month) => month.year == year
    :dated(:year(whole)) => whole == year
  }
}

spec fn is_in_month(shelf: Shelf, month: YearMonth) -> Bool {
  match shelf {
    :dated(:day(date)) => date.year_month() == month
    :dated(:week(monday)) =>
      monday.year_month() == month or monday.plus_days(6)?.year_month() == month
    :dated(:month(whole)) | :undated(whole) => whole == month
    :dated(:year(_)) => false
  }
}

// Each page on the way from the years to a story, with the page that's opened from it.
spec fn steps_to(shelf: Shelf, id: Size) -> [(Page, Page)] {
  month = first_month(shelf)
  (year, list, story) = (Page.year(month.year), Page.shelf(shelf), Page.story(shelf, id))
  if shelf is :dated(:year(_)) { return [(:years, year), (year, list), (list, story)] }
  [(:years, year), (year, :month(month)), (:month(month), list), (list, story)]
}

spec fn first_month(shelf: Shelf) -> YearMonth {
  match shelf {
    :dated(:day(date) | :week(date)) => date.year_month()
    :dated(:month(month)) | :undated(month) => month
    :dated(:year(year)) => YearMonth { year, month: 1 }
  }
}
