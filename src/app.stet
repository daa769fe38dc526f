// Where the editor is in the archive. This module knows nothing about the screen.
import time { Date }
import ./anniversary { Anniversary }
import ./archive { Archive, Page, Row }
import ./desk { Desk }
import ./draft
import ./entries { Standing }
import ./marks { Marks, no_marks }
import ./story { Shelf, Story }
import ./unused_marks

pub type Mode = browsing | typing_words | reading_problems

const needs_desk = "That needs a desk. Start the program with --desk FOLDER."

// The state is copied for each key, so the large parts are shared. `trail` has the pages that led
// to `page`, and `monday` begins the week that the column is for.
pub type App {
  pub readonly archive: Frozen<Archive>,
  pub readonly problems: Frozen<List<Text>>,  // what couldn't be loaded
  pub readonly monday: Date,
  pub readonly trail: List<Page> = [],
  pub readonly page: Page = :years,
  pub readonly rows: Frozen<List<Row>>,
  pub readonly selected: Size = 0,
  pub readonly query: Text = "",
  pub readonly desk: Desk? = none,
  pub readonly unused_marks: Frozen<List<Text>>,
  pub readonly notice: Text = "",  // what the last key had to say
  pub mode: Mode = :browsing,
}

pub fn App.new(take archive: Archive, take problems: List<Text>, today: Date) -> App {
  var app = App {
    archive: Frozen.of(archive),
    problems: Frozen.of(problems),
    monday: today.monday(),
    rows: Frozen.of([]),
    unused_marks: Frozen.of([]),
  }

  app.go_to(:years, selecting: none)
  app
}

pub fn App.use_desk(edit self, take desk: Desk) {
  @unused_marks = Frozen.of(unused_marks.list(desk.book, @archive))
  @desk = desk
}

pub fn App.select(edit self, row: Size) {
  if row != @selected { @notice = "" }
  @selected = row
}

pub fn App.open_selected(edit self) {
  row = @rows.get(@selected) else return
  @trail.push(@page)
  @go_to(row.opens, selecting: none)
}

pub fn App.go_back(edit self) {
  above = @trail.pop() else return
  @go_to(above, selecting: @page)
}

// Moves to the next or the previous page at the same depth, as from one day to the next.
pub fn App.turn(edit self, step: i8) {
  above = @trail.last() else return
  siblings = @rows_of(above)
  at = siblings.find_where(row => row.opens == @page) else return
  if siblings.get(at + step) is some(row) { @go_to(row.opens, selecting: none) }
}

// Moves the column's week, since the editor writes ahead. The anniversaries move with it.
pub fn App.change_week(edit self, step: i8) {
  monday = @monday.plus_days(7 * Int(step)) else return
  if @page is :anniversary(week) {
    @page = :anniversary(Anniversary.of(monday, week.years_ago) else return)
  }

  @monday = monday
  selected = @selected
  @go_to(@page, selecting: none)
  if @page is :years and selected < @rows.size { @selected = selected }
}

// Narrows every page to the stories that have these words.
pub fn App.narrow(edit self, query: Str) {
  @query = query
  @go_to(@page, selecting: @rows.get(@selected)?.opens)
}

pub fn App.marks_on(self, story: Story) -> Marks {
  desk = @desk else return no_marks
  desk.book.up_to_date(story)
}

pub fn App.standing(self, id: Size, shelf: Shelf) -> Standing {
  story = @archive.stories[id]
  entries.standing(story, @marks_on(story), shelf)
}

// The entry that's selected, or that the open article was opened from.
pub fn App.selected_entry(self) -> (Shelf, Size)? {
  if @page is :story(shelf, id) { return (shelf, id) }
  :story(shelf, id) = (try @rows.get(@selected)).opens else return none
  (shelf, id)
}

// Keeps the selected entry, or lets it go.
pub fn App.keep(edit self) {
  if @desk is none { return @say(needs_desk) }
  (shelf, id) = @selected_entry() else return
  :dated(when) = shelf else return @say("An article with no date can't be kept.")
  if when is :year(_) { return @say("An entry can't be kept under a whole year.") }

  var marks = @marks_on(@archive.stories[id])
  marks.toggle_kept(when)
  @save_marks(id, marks)
}

// Settles the selected entry on its date, or undoes that.
pub fn App.settle(edit self) {
  if @desk is none { return @say(needs_desk) }
  (shelf, id) = @selected_entry() else return
  :dated(when) = shelf else return @say("An article with no date has nothing to settle.")
  story = @archive.stories[id]
  marks = entries.toggle_settled(story, @marks_on(story), when)
    else return @say("This entry is certain, so there's nothing to settle.")
  @save_marks(id, marks)
}

fn App.save_marks(edit self, id: Size, marks: Marks) {
  var desk = copy @desk else panic("only a desk has marks")
  var book = copy desk.book.value
  book.put(@archive.stories[id].article, marks)
  desk.save(book) catch e {
    return @say("Couldn't save, so nothing has changed: {e.unquoted()}")
  }

  @use_desk(desk)
  @notice = ""
}

pub fn App.write_draft(edit self) {
  desk = @desk else return @say(needs_desk)
  if @page is not :years | :anniversary(_) { return }
  text = draft.text(@archive, desk.book, @monday)
    else return @say("There are no items for this week, so nothing was written.")
  name = desk.add_draft(@monday, text) catch e {
    return @say("Couldn't save the draft: {e.unquoted()}")
  }

  @say("Wrote {name} in the desk.")
}

fn App.say(edit self, notice: Str) { @notice = notice }

fn App.go_to(edit self, page: Page, selecting: Page?) {
  @notice = ""
  @page = page
  @rows = Frozen.of(@rows_of(page))
  @selected = @rows.find_where(row => row.opens == selecting) else 0
}

pub fn App.rows_of(self, page: Page) -> List<Row> {
  // The screen has all of the archive's rows for the page.
  claim every row in @archive.rows(page, @query) { result.has(row) }

  rows = @archive.rows(page, @query)
  if page is not :years { return rows }
  weeks = anniversary.of_column(@monday)
  weeks.map(week => @archive.anniversary_row(week, @query)) + rows
}
