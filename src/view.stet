// What the screen shows, and what each key does.
import time
import extra/term_ui as ui
import extra/tui { Run, Style }
import ./app { App }
import ./archive { Page, Row }
import ./dating { Dating }
import ./entries { Standing }
import ./excerpts
import ./marks { Marks }
import ./story { Shelf, Story }
import ./when { Timing, When, month_name, weekday_name }

part day_view

// An entry on a day is several lines tall, so each list marks its own selection.
pub const theme = ui.Theme { selection: Style {}, inactive_selection: Style {} }

const heading = Style { bold: true, color: :cyan }
const muted = Style { dim: true }
const marked = Style { bold: true, color: :green }
const doubt = Style { color: :magenta }

const unused_title = "Marks that aren't in use, since their article or date is gone"

// How many headlines a row gives as a taste of what's below it.
const headlines_in_row = 4

// This runs again after every key, so the state only changes inside a handler.
pub fn show(edit app: App) {
  if app.mode is :reading_problems { problem_screen(edit app) } else { archive_screen(edit app) }
}

fn problem_screen(edit app: App) {
  ui.column(padding: (1, 0), () => {
    ui.label(
      if app.problems.is_empty() { unused_title } else { "Left out of the archive" },
      style: heading,
    )
    ui.separator()
    ui.scroll_list("problems", app.problems.size + app.unused_marks.size, at => {
      if at < app.problems.size { return ui.text(app.problems[at]) }
      if at > 0 and at == app.problems.size { ui.text("\n{unused_title}", style: heading) }
      ui.text(app.unused_marks[at - app.problems.size])
    })

    ui.separator()
    if is_back_pressed() { app.mode = :browsing }
    if ui.is_pressed(:char('q'), help: "quit") { ui.quit() }
    ui.key_help()
  })
}

fn is_back_pressed() -> Bool {
  ui.is_pressed(:escape, help: "back") or ui.is_pressed(:left) or ui.is_pressed(:backspace)
}

fn problem_lines(edit app: App) {
  if app.page is not :years or (app.problems.is_empty() and app.unused_marks.is_empty()) { return }
  if not app.problems.is_empty() {
    count = app.problems.size.with_noun("file or article was", "files or articles were")
    ui.label("{count} left out. Press ! to see why.", style: doubt)
  }

  if not app.unused_marks.is_empty() {
    count = app.unused_marks.size.with_noun("mark isn't", "marks aren't")
    ui.label("{count} in use. Press ! to see which.", style: doubt)
  }

  if ui.is_pressed(:char('!')) { app.mode = :reading_problems }
}

fn archive_screen(edit app: App) {
  ui.column(padding: (1, 0), () => {
    ui.row(() => {
      ui.label(page_title(app.page), style: heading, width: :fill)
      if app.page is :years {
        ui.label("for the week of {when.date_title(app.monday)}", style: muted)
      }
    })

    ui.separator()
    match app.page {
      :story(shelf, id) => {
        story = app.archive.stories[id]
        whole_story(story, app.marks_on(story), shelf)
      }
      _ if app.rows.is_empty() => ui.column(height: :fill, () => ui.text(empty_message(app)))
      :years | :anniversary(_) | :year(_) | :month(_) => date_list(edit app)
      :shelf(shelf) => shelf_list(edit app, shelf)
    }

    ui.separator()
    problem_lines(edit app)
    if not app.notice.is_empty() { ui.text(app.notice, style: doubt) }
    query_line(edit app)
    if app.mode is :typing_words { typing_keys(edit app) } else { browsing_keys(edit app) }
    ui.key_help()
  })
}

fn query_line(edit app: App) {
  if app.mode is :typing_words {
    ui.row(() => {
      ui.label("Words: ", style: heading)
      var typed = copy app.query
      if ui.text_input("words", edit typed, placeholder: "type some, then press Enter") {
        app.mode = :browsing
      }

      if typed != app.query { app.narrow(typed) }
      ui.autofocus("words")
    })
  } else if not app.query.is_empty() {
    ui.styled_text([Run { text: "Words: ", style: heading }, Run { text: app.query }], wraps: false)
  }
}

fn typing_keys(edit app: App) {
  if ui.is_pressed(:escape, help: "clear") {
    app.narrow("")
    app.mode = :browsing
  }
}

fn browsing_keys(edit app: App) {
  if not app.rows.is_empty() and (ui.is_pressed(:enter, help: "open") or ui.is_pressed(:right)) {
    app.open_selected()
  }

  if not app.trail.is_empty() {
    if is_back_pressed() { app.go_back() }
    if ui.is_pressed(:char('n'), help: "next") { app.turn(1) }
    if ui.is_pressed(:char('p'), help: "prev") { app.turn(-1) }
  }

  if app.page is :years | :anniversary(_) {
    if ui.is_pressed(:char('['), help: "earlier") { app.change_week(-1) }
    if ui.is_pressed(:char(']'), help: "later") { app.change_week(1) }
  }

  if app.page is not :story(_, _) {
    if ui.is_pressed(:char('/'), help: "words") { app.mode = :typing_words }
    if not app.query.is_empty() and ui.is_pressed(:char('c'), help: "clear") { app.narrow("") }
  }

  desk_keys(edit app)
  if ui.is_pressed(:char('q'), help: "quit") { ui.quit() }
}

// With no desk these aren't listed, but on any page they say that they need one.
fn desk_keys(edit app: App) {
  is_on_entry = app.desk is not none and app.selected_entry() is not none
  if ui.is_pressed(:char('k'), help: if is_on_entry { "keep" } else { "" }) { app.keep() }
  if ui.is_pressed(:char('s'), help: if is_on_entry { "settle" } else { "" }) { app.settle() }

  is_on_week = app.desk is not none and app.page is :years | :anniversary(_)
  if ui.is_pressed(:char('d'), help: if is_on_week { "draft" } else { "" }) { app.write_draft() }
}

fn empty_message(app: App) -> Str {
  if app.query.is_empty() {
    "The archive has nothing for these days."
  } else {
    "Nothing here has those words."
  }
}

fn page_title(page: Page) -> Text {
  match page {
    :years => "This Week in Past Years"
    :anniversary(week) => week.title()
    :year(year) => "{year}"
    :month(month) => "{month_name(month.month)} {month.year}"
    :shelf(shelf) | :story(shelf, _) => shelf.title()
  }
}

fn date_list(edit app: App) {
  width = app.rows.map(row => row_title(row.opens).size).max() else 0

  // Each page has a list of its own, so that it doesn't inherit another's scrolling.
  selected = ui.list(
    "{app.page}",
    app.rows.size,
    app.selected,
    takes_focus: app.mode is :browsing,
    at => {
      row = app.rows[at]
      if at > 0 and app.rows[at - 1].opens is :anniversary(_) and row.opens is :year(_) {
        ui.label("")
      }

      ui.row(
        style: Style { reverse: at == app.selected },
        () => ui.styled_text(
          [
            Run { text: row_title(row.opens).pad_end(width), style: Style { bold: true } },
            Run { text: "  {row.stories.size.with_noun("article", "articles").pad_end(14)}  " },
            Run { text: uncertain_count(app, row), style: doubt },
            Run { text: headlines(app, row), style: muted },
          ],
          wraps: false,
          width: :fill,
        ),
      )
    },
  )

  app.select(selected)
}

fn row_title(page: Page) -> Text {
  match page {
    :anniversary(week) => "{week.years_ago} years ago"
    :month(month) => month_name(month.month)
    :shelf(:dated(:day(date))) => "{weekday_name(date)[..3]} {short_date(date)}"
    :shelf(:dated(:week(monday))) => "Week of {short_date(monday).trim()}"
    :shelf(:dated(:month(month))) => "Sometime in {month_name(month.month)}"
    :shelf(:undated(_)) => "No date given"
    else => page_title(page)
  }
}

fn short_date(date: time.Date) -> Text {
  "{"{date.day}".pad_start(2)} {month_name(date.month)[..3]}"
}

fn headlines(app: App, row: Row) -> Text {
  shown = row.stories.first_items(headlines_in_row)
  shown.map(id => app.archive.stories[id].article.headline()).join(" · ")
}

fn uncertain_count(app: App, row: Row) -> Text {
  claim if row.opens is :shelf(shelf) {
    result.is_empty() == every id in row.stories { app.standing(id, shelf) is not :uncertain(_) }
  }

  :shelf(shelf) = row.opens else return ""
  count = row.stories.count(id => app.standing(id, shelf) is :uncertain(_))
  if count == 0 { "" } else { "{count} uncertain  " }
}
