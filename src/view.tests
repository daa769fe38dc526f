// A Session runs the view with no terminal.
import ./samples

const down = "\x1b[B"
const left = "\x1b[D"

fn render(edit session: ui.Session, edit app: App) -> tui.Frame {
  session.render((edit provider) => with ui.View = edit provider { show(edit app) })
}

fn frame_after(keys: Str, paper: Str = samples.paper) -> tui.Frame {
  var app = App.new(samples.archive_of(paper)), session = ui.Session.new((80, 24))
  session.send_keys(keys)
  render(edit session, edit app)
}

// The lines between the title and the help, without the blank ones.
fn body_after(keys: Str, paper: Str = samples.paper) -> List<Text> {
  text = frame_after(keys, paper).text()
  text.lines()[2..22].filter(line => not line.is_blank()).map(line => Text(line.trim()))
}

fn title_after(keys: Str) -> Text { frame_after(keys).text().lines()[0].trim() }

test "Enter descends by year, month and day" {
  expect body_after("") == [
    "1926  1 article       Mill fire",
    "1927  3 articles      Dance planned · Dance a success · Seed catalogues",
  ]
  expect body_after("\r") == ["December  1 article       Mill fire"]
  expect body_after("\r\r") == ["Fri 31 Dec  1 article       Mill fire"]
  expect title_after("\r\r\r") == "Friday 31 December 1926"
}

test "going back selects the row that was opened" {
  frame = frame_after("{down}\r\r{down}\r{left}")
  expect ui.highlighted_text(frame).contains("Sat  8 Jan")
}

test "n and p turn to the neighboring day, and stop at the ends" {
  expect title_after("{down}\r\r\rn") == "Saturday 8 January 1927"
  expect title_after("{down}\r\r\rnpp") == "Friday 7 January 1927"
}

test "no run of keys breaks the screen, at any size" (choices: List<u8>, columns: u8, rows: u8) {
  var app = App.new(samples.archive_of(samples.paper))
  var session = ui.Session.new((columns, rows % 40))
  _ = render(edit session, edit app)
  for choice in choices.first_items(30) {
    events = session.active_events()
    session.send_event(events[choice % events.size])
    _ = render(edit session, edit app)
    expect app.rows.is_empty() or app.selected < app.rows.size
    expect app.rows.value == app.archive.rows(app.page)
  }
}
