// A Session runs the view with no terminal.
import system { FakeDisk }
import ./desk { Desk }
import ./draft
import ./samples

const today = time.Date { year: 2027, month: 1, day: 8 }
const down = "\x1b[B"

// The first year comes after the three anniversaries.
const to_years = "{down}{down}{down}"
const left = "\x1b[D"

fn render(edit session: ui.Session, edit app: App) -> tui.Frame {
  session.render((edit provider) => with ui.View = edit provider { show(edit app) })
}

fn frame_after(keys: Str, paper: Str = samples.paper) -> tui.Frame {
  var app = App.new(samples.archive_of(paper), [], today), session = ui.Session.new((80, 24), theme)
  session.send_keys(keys)
  render(edit session, edit app)
}

fn body_after(keys: Str, paper: Str = samples.paper) -> List<Text> {
  body_of(frame_after(keys, paper))
}

// The lines between the two rules, without the blank ones.
fn body_of(frame: tui.Frame) -> List<Text> {
  text = frame.text()
  body = text.lines()[2..]
  end = body.find_where(line => line.contains("──")) else panic("the lower rule is missing")
  body[..end].filter(line => not line.is_blank()).map(line => Text(line.trim()))
}

fn title_after(keys: Str) -> Text { frame_after(keys).text().lines()[0].trim() }

test "Enter descends by year, month and day" {
  expect body_after("") == [
    "25 years ago   0 articles",
    "50 years ago   0 articles",
    "100 years ago  2 articles      Dance planned · Dance a success",
    "1926           1 article       Mill fire",
    "1927           3 articles      Dance planned · Dance a success · Seed catalo…",
  ]
  expect body_after("{to_years}\r") == ["December  1 article       Mill fire"]
  expect body_after("{to_years}\r\r") == ["Fri 31 Dec  1 article       Mill fire"]
  expect title_after("{to_years}\r\r\r") == "Friday 31 December 1926"
}

test "a vague week, and a story with no date, are titled as such" {
  thaw = "Published: 1927-01-13\nThaw\nIt thawed last week."
  expect body_after("{to_years}\r\r", thaw) == ["Week of 3 Jan  1 article       Thaw"]
  expect title_after("{to_years}{down}\r\r\rnnn")
    == "Printed in January 1927, with no date in the text"
}

test "going back selects the row that was opened" {
  frame = frame_after("{to_years}{down}\r\r{down}\r{left}")
  expect ui.highlighted_text(frame).contains("Sat  8 Jan")
}

test "n and p turn to the neighboring day, and stop at the ends" {
  expect title_after("{to_years}{down}\r\r\rn") == "Saturday 8 January 1927"
  expect title_after("{to_years}{down}\r\r\rnpp") == "Friday 7 January 1927"
}

fn phrases_after(keys: Str, paper: Str = samples.paper) -> List<Text> {
  phrases_in(frame_after(keys, paper))
}

fn phrases_in(frame: tui.Frame) -> List<Text> {
  runs = frame.runs().flat_map(line => copy line)
  runs.filter(run => run.style.background == phrase_style.background).map(run => run.text)
}

test "a day gathers its advance notices and its later reports" {
  keys = "{to_years}{down}\r\r{down}\r"
  expect body_after(keys) == [
    "Advance notices",
    "6 January 1927  Dance planned",
    "The Grange will give a dance next Saturday. Tickets go on sale tomorrow.",
    "? uncertain: could also be Saturday 15 January 1927",
    "Later reports",
    "13 January 1927  Dance a success",
    "Two hundred came last Saturday to the Grange hall.",
  ]
  expect phrases_after(keys) == ["next Saturday", "last Saturday"]
}

test "an ambiguous phrase is marked under its other date too" {
  expect body_after("{to_years}{down}\r\r")[2]
    == "Sat 15 Jan     1 article       1 uncertain  Dance planned"
  expect body_after("{to_years}{down}\r\r\rnn").last()
    == "? uncertain: could also be Saturday 8 January 1927"
  expect phrases_after("{to_years}{down}\r\r\r") == ["tomorrow"]
}

test "a certain phrase settles the day for an uncertain one in the same story" {
  paper = "Published: 1927-01-06\nFire\nThe fire on Wednesday. Yesterday's loss was heavy."
  expect not frame_after("{to_years}\r\r\r", paper).text().contains("uncertain")
  expect frame_after("{to_years}\r\r\rn", paper).text().contains("uncertain")
}

// The note on the first day, or vaguer shelf, that a sentence is filed under.
fn first_note(sentence: Str) -> Text {
  body = body_after("{to_years}\r\r\r", "Published: 1927-01-06\nNews\n{sentence}")
  body[3..].join(" ")
}

test "an uncertain entry's note gives every reason" {
  expect first_note("It was Monday or Tuesday of last week.")
    == "? uncertain: the article gives a choice of dates"
  expect first_note("It was Sunday or Monday of last week.")
    == "? uncertain: the article gives a choice of dates; could also be Sunday 2 January 1927"
  expect first_note("It is Friday, Jan. 15.")
    == "? uncertain: the weekday doesn't match the date; could also be Saturday 15 January 1927"
  expect first_note("It will open about March 1.")
    == "? uncertain: the article only gives the date roughly"
  expect first_note("It will open around February 30.")
    == "? uncertain: that month has no such day; the article only gives the date roughly"
  expect first_note("Friends called on her last month.")
    == "? uncertain: after \"her\" this may not be a date, as in \"her last Sunday here\""
  expect first_note("In 1851, on March 4, he was born.")
    == "? uncertain: the year just before this date may or may not go with it; could also be Friday 4 March 1927"
}

// It may have been moved from 1 February or from 1 March, but there's only one 2 March.
test "a day that both readings of a span agree on isn't marked" {
  paper = "Published: 1927-02-10\nFair\nIt was moved from the 1st of the month to March 2."
  keys = "{to_years}\r{down}\r{down}\r"
  expect body_after(keys, paper)[2..] == ["It was moved from the 1st of the month to March 2."]
  expect body_after("{keys}\r", paper).last() == "March 2 → Wednesday 2 March 1927"
}

test "a phrase in the headline is highlighted there" {
  paper = "Published: 1927-01-06\nDance tonight\nAll are welcome."
  expect body_after("{to_years}\r\r\r", paper)
    == ["Printed at the time", "6 January 1927  Dance tonight", "All are welcome."]
  expect phrases_after("{to_years}\r\r\r", paper) == ["tonight"]
}

// A sentence, the words in it that give its dates, and the reason that they're always uncertain.
table Sentence | frame: Str            | words: Str                       | reason: Str {
  day          | "Zoë’s café shut _."  | "yesterday"                      | ""
  weekday      | "It is on _ at noon." | "Friday"                         | "could also be"
  next         | "It is _."            | "next Friday"                    | ""
  week         | "It rained _."        | "last week"                      | ""
  month        | "It is in _."         | "July"                           | ""
  list         | "It is _."            | "Monday and Friday of this week" | ""
  choice       | "It is _."            | "Tuesday or Friday of next week" | "a choice of dates"
  span         | "It runs from _."     | "Jan. 4 to Jan. 7"               | ""
  weekend      | "It is _."            | "this weekend"                   | "could also be"
  rough        | "It is about _."      | "the 5th inst"                   | "roughly"
  rough_shift  | "It was about _."     | "three days ago"                 | "could also be"
  her          | "We called on her _." | "last night"                     | "after \"her\""
  no_such_day  | "It is _."            | "Feb. 30"                        | "no such day"
}

fn Sentence.text(self) -> Text { @frame.replace("_", @words) }

fn paper_with(sentences: [Sentence], published: time.Date) -> Text {
  "Published: {published}\nNews\n{sentences.map(sentence => sentence.text()).join(" ")}"
}

// Descends to a shelf by the first rows that lead there.
fn open_shelf(edit app: App, shelf: Shelf) {
  :dated(when) = shelf else panic("every sentence has a date")
  date = when.first_day()
  for page in [Page.year(date.year), :month(date.year_month()), :shelf(shelf)] {
    app.select(app.rows.find_where(row => row.opens == page) else panic("{page} isn't listed"))
    app.open_selected()
  }
}

fn wide_frame(edit app: App) -> tui.Frame {
  var session = ui.Session.new((200, 12), theme)
  render(edit session, edit app)
}

test "under each of its dates, a story shows just the words that gave it, and any doubt" (
  first: Sentence,
  second: Sentence,
  day: u8,
) {
  published = time.Date { year: 1927, month: 1, day: 1 + day % 14 }
  sentences = [first, second]
  archive = samples.archive_of(paper_with(sentences, published))
  alone = sentences.map(one => (one, samples.archive_of(paper_with([one], published)).stories[0]))

  for shelf in Set.of(alone.flat_map(((_, story)) => story.shelves())) {
    giving = alone.filter(((_, story)) => story.shelves().has(shelf))
    words = giving.map(((sentence, _)) => Text(sentence.words))
    var app = App.new(archive, [], today)
    open_shelf(edit app, shelf)
    entry_frame = wide_frame(edit app)
    expect phrases_in(entry_frame) == words

    note = entry_frame.text().cut_text("? uncertain: ").1.map(rest => Text(rest.cut('\n').0.trim()))
    if giving.all(((_, story)) => story.is_uncertain_on(shelf)) {
      (sentence, story) = giving[0]
      expect note is some(reasons) and reasons != "" and reasons.contains(sentence.reason)
      for when in story.evidence(shelf)?.dating.readings else [] {
        expect (note else "").contains(when.title()) == (shelf != :dated(when))
      }
    } else {
      expect note is none and giving.any(((sentence, _)) => sentence.reason == "")
    }

    app.open_selected()
    expect phrases_in(wide_frame(edit app)) == words
  }
}

test "Enter opens the whole story, with all of its dates" {
  expect body_after("{to_years}{down}\r\r\r\r") == [
    "Dance planned",
    "Published Thursday 6 January 1927 · paper.txt, line 5",
    "The Grange will give a dance next Saturday. Tickets go on sale tomorrow.",
    "Dates in this article",
    "next Saturday → Saturday 8 January 1927 or Saturday 15 January 1927",
    "(uncertain)",
    "tomorrow → Friday 7 January 1927",
  ]
}

test "words narrow the page as they're typed" {
  expect body_after("/gran")[3..]
    == ["1927           2 articles      Dance planned · Dance a success"]
  expect frame_after("/gran").text().contains("Words: gran")
  expect body_after("{to_years}\r/quince")[0] == "Nothing here has those words."
  expect body_after("/gran\x1b") == body_after("")
}

test "the words stay in force on the way down, until they're cleared" {
  expect body_after("/hundred\r{to_years}\r\r")[0] == "Sat  8 Jan  1 article       Dance a success"
  expect phrases_after("/hundred\r{to_years}\r\r\r") == ["last Saturday"]
  expect phrases_after("/hundred\r{to_years}\r\r\rc") == ["next Saturday", "last Saturday"]
  expect title_after("/zz\rc{to_years}{down}\r") == "1927"
}

test "an anniversary opens into the days of that week" {
  keys = "{down}{down}\r"
  expect title_after(keys) == "100 years ago: 4–10 January 1927"
  expect body_after(keys).map(line => Text(line[..10])) == ["Fri  7 Jan", "Sat  8 Jan"]
  expect title_after("{keys}\r") == "Friday 7 January 1927"
  expect body_after("\r") == ["The archive has nothing for these days."]
}

test "the brackets move the column's week" {
  expect title_after("]").ends_with("for the week of 11 January 2027")
  expect title_after("{down}{down}]\r") == "100 years ago: 11–17 January 1927"
  expect body_after("{down}{down}\r[") == ["Fri 31 Dec  1 article       Mill fire"]
  expect ui.highlighted_text(frame_after("{down}{down}\r[{left}")).contains("100 years ago")
}

test "no run of keys breaks the screen, at any size" (choices: List<u8>, columns: u8, rows: u8) {
  var app = App.new(samples.archive_of(samples.paper), ["a.txt: unreadable"], today)
  var session = ui.Session.new((columns, rows % 40), theme)
  _ = render(edit session, edit app)
  for choice in choices.first_items(30) {
    events = session.active_events()
    session.send_event(events[choice % events.size])
    _ = render(edit session, edit app)
    expect app.rows.is_empty() or app.selected < app.rows.size
    expect app.rows.value == app.rows_of(app.page)
  }
}

// Each entry of a day in the column's week, as its headline and the lines below its excerpt.
fn marked_entries(take app: App, day: time.Day) -> List<(Text, List<Text>)> {
  app.narrow("")
  app.mode = :browsing
  while not app.trail.is_empty() { app.go_back() }
  open_shelf(edit app, :dated(:day(time.Date { year: 1927, month: 1, day })))
  var session = ui.Session.new((200, 60), theme), found = List<(Text, List<Text>)>()
  for line in body_of(render(edit session, edit app)) {
    if line.cut_text(" 1927  ").1 is some(headline) {
      found.push((headline, []))
    } else if ["Kept", "Settled", "Ruled", "? "].any(word => line.starts_with(word)) {
      found[found.size - 1].1.push(line)
    }
  }

  found
}

test "after any keys, the desk and the draft agree with the screen, and no entry is hidden" (
  choices: List<u8>,
) with Fs, Disk, FileInfo, FileControl = FakeDisk.new() {
  run_as_written()
  var app = App.new(samples.archive_of(samples.paper), [], today)
  var session = ui.Session.new((80, 24), theme)
  (desk, lock) = Desk.open("desk")
  app.use_desk(desk)
  session.send_keys("{to_years}{down}\r\r{down}\r")
  keys = ["k", "s", "k", "s", "n", "p", down, "\r", left, "d", "/dance\r", "/mill\r", "c"]
  for choice in choices.first_items(20) { session.send_keys(keys[choice % keys.size]) }
  _ = render(edit session, edit app)

  _ = take lock
  held = Desk.open("desk")
  saved = held.0.book
  expect saved == app.desk?.book and app.unused_marks.is_empty()

  var expected = List<(Text, Text?)>()
  for (day, headlines) in [(7, 1), (8, 2)] {
    listed = marked_entries(app, day)
    expect listed.size == headlines
    for (headline, lines) in listed {
      if lines.has("Kept") and not lines[0].starts_with("Ruled") {
        expected.push((headline, if lines.size > 1 { lines[0] } else { none }))
      }
    }
  }

  text = draft.text(app.archive, saved, today.monday()) else ""
  items = text.split_text("\n\n").list()[1..].map(item => item.lines())
  expect items.map(lines => (Text(lines[1]), lines.get(4).map(note => Text(note)))) == expected
}

// The lines of the first day's page, or of the page that these keys lead to from there, on a screen
// that's tall enough for all of it.
fn whole_page(paper: Str, keys: Str = "") -> List<Text> {
  var app = App.new(samples.archive_of(paper), [], today)
  var session = ui.Session.new((200, 500), theme)
  session.send_keys("{to_years}\r\r\r{keys}")
  body_of(render(edit session, edit app))
}

test "however many entries a day has, each is shown once, under its own heading" (
  notices: u8,
  at_the_time: u8,
  reports: u8,
) {
  sections = [
    ("Advance notices", 7, notices % 50),
    ("Printed at the time", 14, at_the_time % 50),
    ("Later reports", 21, 1 + reports % 50),
  ]

  var paper = "", expected = List<Text>()
  for (title, day, count) in sections {
    if count > 0 { expected.push(title) }
    for number in 0..count {
      paper.add("Published: 1927-01-{Int(day).zero_pad(2)}\nItem {number}\nIt is Jan. 14.\n")
      expected += ["{day} January 1927  Item {number}", "It is Jan. 14."]
    }
  }

  expect whole_page(paper) == expected
}

test "a report that's far down a day is still under its own heading" {
  notices = "Published: 1927-01-07\nNotice\nIt is Jan. 14.\n".repeat(1000)
  paper = "{notices}Published: 1927-01-21\nReport\nIt was Jan. 14."
  lines = frame_after("{to_years}\r\r\r\x1b[F", paper)
    .text()
    .cut_text("Later reports").1
    .map(rest => Text(rest))
  expect lines is some(rest) and rest.contains("Report") and not rest.contains("Notice")
}

test "an article's page has all of its paragraphs, and then its dates" {
  paragraphs: List<Text> = [
    "Ann sang.",
    "Bo ran.",
    "Cy rode.",
    "Di swam.",
    "Ed slept.",
    "It will open about March 1",
  ]
  expect whole_page("Published: 1927-01-06\nNews\n{paragraphs.join("\n\n")}", "\r")[2..]
    == paragraphs + ["Dates in this article", "March 1 → Tuesday 1 March 1927 (uncertain)"]
}

test "however long an article is, its page has every word of it, in order" (
  sizes: List<u8>,
  more: u8,
) {
  // Some paragraphs take several lines, and there are up to 150 of them.
  lengths = sizes.first_items(20) + List.filled(1 + more % 130, u8(0))
  paragraphs = List.filled_by(lengths.size, at => "Part{at}{" café".repeat(lengths[at])}.")
  shown = whole_page("Published: 1927-01-06\nNews\n{paragraphs.join("\n\n")}", "\r")[2..]
  expect shown.join(" ") == paragraphs.join(" ")
  expect shown.count(line => line.starts_with("Part")) == paragraphs.size
}

test "an article's list of dates marks a phrase just when it's uncertain, for any reason" (
  sentences: List<Sentence>,
  day: u8,
) {
  published = time.Date { year: 1927, month: 1, day: 1 + day % 14 }
  for shown in [Sentence.all.map(one => one), sentences.first_items(10) + [:rough]] {
    paper = paper_with(shown, published)
    lines = whole_page(paper, "\r").filter(line => line.contains(" → "))
    mentions = samples.archive_of(paper).stories[0].mentions
    expect lines.map(line => line.ends_with(" (uncertain)"))
      == mentions.map(mention => mention.dating.is_uncertain())

    // These are in doubt whenever they're printed, though some have only one reading.
    for sentence in shown.filter(one => one.reason != "") {
      own = lines.filter(line => line.starts_with("{sentence.words} → "))
      expect not own.is_empty() and own.all(line => line.ends_with(" (uncertain)"))
    }
  }
}

test "a phrase is shown and highlighted with its ligature" {
  words = "twenty-\u{fb01}ve years ago today"
  paper = "Published: 1927-01-06\nNews\nIt was {words}"
  expect whole_page(paper).last() == "It was {words}"
  expect phrases_after("{to_years}\r\r\r{each("", "\r")}", paper) == [words]
}
