// Where the editor is in the archive. This module knows nothing about the screen.
import ./archive { Archive, Page, Row }

// The state is copied for each key, so the large parts are shared. `trail` has the pages that led
// to `page`.
pub type App {
  pub readonly archive: Frozen<Archive>,
  pub readonly trail: List<Page> = [],
  pub readonly page: Page = :years,
  pub readonly rows: Frozen<List<Row>>,
  pub readonly selected: Size = 0,
  pub readonly query: Text = "",
  pub is_typing: Bool = false,
}

pub fn App.new(take archive: Archive) -> App {
  App { rows: Frozen.of(archive.rows(:years)), archive: Frozen.of(archive) }
}

pub fn App.select(edit self, row: Size) { @selected = row }

pub fn App.open_selected(edit self) {
  row = @rows.get(@selected) else return
  @trail.push(@page)
  @go_to(row.opens, selecting: none)
}

pub fn App.go_back(edit self) {
  above = @trail.pop() else return
  @go_to(above, selecting: @page)
}

// Moves to the next or the previous page at the same depth, as from one day to the next.
pub fn App.turn(edit self, step: i8) {
  above = @trail.last() else return
  siblings = @archive.rows(above, @query)
  at = siblings.find_where(row => row.opens == @page) else return
  if siblings.get(at + step) is some(row) { @go_to(row.opens, selecting: none) }
}

// Narrows every page to the stories that have these words.
pub fn App.narrow(edit self, query: Str) {
  @query = query
  @go_to(@page, selecting: @rows.get(@selected)?.opens)
}

fn App.go_to(edit self, page: Page, selecting: Page?) {
  @page = page
  @rows = Frozen.of(@archive.rows(page, @query))
  @selected = @rows.find_where(row => row.opens == selecting) else 0
}
