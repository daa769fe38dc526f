// Where the editor is in the archive. This module knows nothing about the screen.
import time { Date }
import ./anniversary { Anniversary }
import ./archive { Archive, Page, Row }
import ./desk { Desk }

pub type Mode = browsing | typing_words | reading_problems

// The state is copied for each key, so the large parts are shared. `trail` has the pages that led
// to `page`, and `monday` begins the week that the column is for.
pub type App {
  pub readonly archive: Frozen<Archive>,
  pub readonly problems: Frozen<List<Text>>,  // what couldn't be loaded
  pub readonly monday: Date,
  pub readonly trail: List<Page> = [],
  pub readonly page: Page = :years,
  pub readonly rows: Frozen<List<Row>>,
  pub readonly selected: Size = 0,
  pub readonly query: Text = "",
  pub readonly desk: Desk? = none,
  pub mode: Mode = :browsing,
}

pub fn App.new(take archive: Archive, take problems: List<Text>, today: Date) -> App {
  var app = App {
    archive: Frozen.of(archive),
    problems: Frozen.of(problems),
    monday: today.monday(),
    rows: Frozen.of([]),
  }

  app.go_to(:years, selecting: none)
  app
}

pub fn App.use_desk(edit self, take desk: Desk) { @desk = desk }

pub fn App.select(edit self, row: Size) { @selected = row }

pub fn App.open_selected(edit self) {
  row = @rows.get(@selected) else return
  @trail.push(@page)
  @go_to(row.opens, selecting: none)
}

pub fn App.go_back(edit self) {
  above = @trail.pop() else return
  @go_to(above, selecting: @page)
}

// Moves to the next or the previous page at the same depth, as from one day to the next.
pub fn App.turn(edit self, step: i8) {
  above = @trail.last() else return
  siblings = @rows_of(above)
  at = siblings.find_where(row => row.opens == @page) else return
  if siblings.get(at + step) is some(row) { @go_to(row.opens, selecting: none) }
}

// Moves the column's week, since the editor writes ahead. The anniversaries move with it.
pub fn App.change_week(edit self, step: i8) {
  monday = @monday.plus_days(7 * Int(step)) else return
  if @page is :anniversary(week) {
    @page = :anniversary(Anniversary.of(monday, week.years_ago) else return)
  }

  @monday = monday
  selected = @selected
  @go_to(@page, selecting: none)
  if @page is :years and selected < @rows.size { @selected = selected }
}

// Narrows every page to the stories that have these words.
pub fn App.narrow(edit self, query: Str) {
  @query = query
  @go_to(@page, selecting: @rows.get(@selected)?.opens)
}

fn App.go_to(edit self, page: Page, selecting: Page?) {
  @page = page
  @rows = Frozen.of(@rows_of(page))
  @selected = @rows.find_where(row => row.opens == selecting) else 0
}

pub fn App.rows_of(self, page: Page) -> List<Row> {
  // The screen has all of the archive's rows for the page.
  claim every row in @archive.rows(page, @query) { result.has(row) }

  rows = @archive.rows(page, @query)
  if page is not :years { return rows }
  weeks = anniversary.column_years.filter_map(years => Anniversary.of(@monday, years))
  weeks.map(week => @archive.anniversary_row(week, @query)) + rows
}
