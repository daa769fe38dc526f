// What the screen shows, and what each key does.
import time
import extra/term_ui as ui
import extra/tui { Style }
import ./app { App }
import ./archive { Page, Row }
import ./story { Shelf }
import ./when { month_name, weekday_name }

const heading = Style { bold: true, color: :cyan }
const muted = Style { dim: true }

// How many headlines a row gives as a taste of what's below it.
const headlines_in_row = 4

// This runs again after every key, so the state only changes inside a handler.
pub fn show(edit app: App) {
  ui.column(padding: (1, 0), () => {
    ui.label(page_title(app.page), style: heading)
    ui.separator()
    date_list(edit app)
    ui.separator()
    ui.key_help()
  })

  handle_keys(edit app)
}

fn handle_keys(edit app: App) {
  if not app.rows.is_empty() and (ui.is_pressed(:enter, help: "open") or ui.is_pressed(:right)) {
    app.open_selected()
  }

  if not app.trail.is_empty() {
    if ui.is_pressed(:escape, help: "back") or ui.is_pressed(:left) or ui.is_pressed(:backspace) {
      app.go_back()
    }

    if ui.is_pressed(:char('n'), help: "next") { app.turn(1) }
    if ui.is_pressed(:char('p'), help: "previous") { app.turn(-1) }
  }

  if ui.is_pressed(:char('q'), help: "quit") { ui.quit() }
}

fn page_title(page: Page) -> Text {
  match page {
    :years => "This Week in Past Years"
    :year(year) => "{year}"
    :month(month) => "{month_name(month.month)} {month.year}"
    :shelf(shelf) | :story(shelf, _) => shelf_title(shelf)
  }
}

fn shelf_title(shelf: Shelf) -> Text {
  match shelf {
    :dated(:day(date)) => "{weekday_name(date)} {when.date_title(date)}"
    :dated(vague) => "Sometime in {vague.title()}"
    :undated(month) => "Printed in {month_name(month.month)} {month.year}, with no date in the text"
  }
}

fn date_list(edit app: App) {
  width = app.rows.map(row => row_title(row.opens).size).max() else 0

  // Each page has a list of its own, so that it doesn't inherit another's scrolling.
  selected = ui.list("{app.page}", app.rows.size, app.selected, at => {
    row = app.rows[at]
    count = row.stories.size.with_noun("article", "articles")
    ui.styled_text(
      runs: [
        tui.Run { text: row_title(row.opens).pad_end(width), style: Style { bold: true } },
        tui.Run { text: "  {count.pad_end(14)}  " },
        tui.Run { text: headlines(app, row), style: muted },
      ],
      wraps: false,
    )
  })

  app.select(selected)
}

fn row_title(page: Page) -> Text {
  match page {
    :month(month) => month_name(month.month)
    :shelf(:dated(:day(date))) => "{weekday_name(date)[..3]} {short_date(date)}"
    :shelf(:dated(:week(monday))) => "Week of {short_date(monday).trim()}"
    :shelf(:dated(:month(month))) => "Sometime in {month_name(month.month)}"
    :shelf(:undated(_)) => "No date given"
    else => page_title(page)
  }
}

fn short_date(date: time.Date) -> Text {
  "{"{date.day}".pad_start(2)} {month_name(date.month)[..3]}"
}

fn headlines(app: App, row: Row) -> Text {
  shown = row.stories.first_items(headlines_in_row)
  shown.map(id => app.archive.stories[id].article.headline()).join(" · ")
}
