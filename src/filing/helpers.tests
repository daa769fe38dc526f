// The tests in this folder say where a sentence is filed, when it's an article of its own. Each
// file has one subject, and this one has what they share.
import time { Date }
import ../samples { brief, story_of, usual_day }
import ../when

// Gives every shelf in order, with a question mark where the story is uncertain.
pub fn filed(sentence: Str, published: Date = usual_day) -> Text {
  story = story_of(sentence, published)
  var shelves = story.shelves()
    .map(shelf => {
      name = if shelf is :dated(when) { brief(when) } else { "no date" }
      "{name}{if story.is_uncertain_on(shelf) { "?" } else { "" }}"
    })
    .sorted()
  shelves.dedup()
  shelves.join(" ")
}

// Gives the words of each phrase, once each.
pub fn highlighted(sentence: Str, published: Date = usual_day) -> List<Text> {
  story = story_of(sentence, published)
  var phrases = story.mentions.map(mention => Text(story.article.text[mention.start..mention.end]))
  phrases.dedup()
  phrases
}

// What `filed` gives for a story that's on just these days.
pub fn on_days(dates: [Date], is_certain: Bool) -> Text {
  Set.of(dates).keys().sorted().map(date => "{date}{if is_certain { "" } else { "?" }}").join(" ")
}

// What `filed` gives for a story that's on every day from `first` to `last`.
pub fn from_to(first: Str, last: Str, is_certain: Bool = true) -> Text {
  (some(start), some(end)) = (Date.parse(first), Date.parse(last)) else panic("that isn't a date")
  on_days(start.through(end), is_certain)
}

// What `filed` gives for a story that's so many days from each reading of a sentence's one phrase.
pub fn moved_by(days: Int, sentence: Str, published: Date) -> Text {
  alone = story_of(sentence, published).mentions[0].dating
  dates = alone.readings.map(reading => after(reading.first_day(), days))
  on_days(dates, is_certain: not alone.is_uncertain())
}

// Any day from 1900 to 2079.
pub fn printed_on(day: u16) -> Date { after(Date { year: 1900, month: 1, day: 1 }, day) }

pub fn after(date: Date, days: Int) -> Date {
  date.plus_days(days) else panic("that's off the calendar")
}

pub table Style | between: Str | before_last: Str | is_choice: Bool {
  commas        | ", "         | " and "          | false
  all_commas    | ", "         | ", and "         | false
  ands          | " and "      | " and "          | false
  choice        | ", "         | " or "           | true
  ors           | ", or "      | ", or "          | true
}

pub fn Style.list(self, items: [Text]) -> Text {
  last = items.size - 1
  if last == 1 and self is :all_commas { return items.join(" and ") }
  "{items[..last].join(@between)}{@before_last}{items[last]}"
}

pub const span_links: [Str] = [" to ", " until ", " through ", " till ", " thru ", "-", "–", " - "]

// A first date within six weeks of publication, and then up to five more, each within a week.
pub fn dates_near(published: Date, start: u8, gaps: [u8]) -> List<Date> {
  var dates: List<Date> = [after(published, Int(start % 84) - 42)]
  for gap in gaps.first_items(5) { dates.push(after(dates[dates.size - 1], 1 + gap % 7)) }
  dates
}

// Writes the dates in each of the usual ways. A month is only named once, except in the last way.
pub fn ways_to_write(dates: [Date]) -> List<List<Text>> {
  var month_first = List<Text>(), day_first = List<Text>()
  for at, date in dates {
    month = when.month_name(date.month)
    opens_month = dates.get(at - 1)?.month != date.month
    closes_month = dates.get(at + 1)?.month != date.month
    short = if month.size > 4 { "{month[..3]}." } else { "{month}" }
    month_first.push(if opens_month { "{short} {date.day}" } else { "{date.day}" })
    day_first.push(if closes_month { "the {date.day}th of {month}" } else { "the {date.day}th" })
  }

  in_full = dates.map(date => "{when.month_name(date.month)} {date.day}")
  [month_first, day_first, in_full]
}

pub fn ways_to_list(dates: [Date], style: Style) -> List<Text> {
  ways_to_write(dates).map(names => style.list(names))
}

// The usual ways to write a span, with "_" for its link.
pub fn ways_to_span(first: Date, last: Date) -> List<Text> {
  (from, to) = (when.month_name(first.month), when.month_name(last.month))
  (beginning, closing) = (when.weekday_name(first), when.weekday_name(last))
  var ways: List<Text> = [
    "{from} {first.day}_{to} {last.day}",
    "{from} the {first.day}th_{to} the {last.day}th",
    "{first.day} {from}_{last.day} {to}",
    "the {first.day}th of {from}_the {last.day}th of {to}",
    "{beginning}, {from} {first.day}_{closing}, {to} {last.day}",
    "{beginning}, {from} {first.day},_{closing}, {to} {last.day}",
    "{from} {first.day}_{closing} evening, {to} {last.day}",
  ]

  if first.year_month() == last.year_month() {
    ways += [
      "{from} {first.day}_{last.day}",
      "{from} {first.day}_the {last.day}th",
      "the {first.day}th_the {last.day}th of {to}",
      "{beginning} the {first.day}th_{closing} the {last.day}th of {to}",
      "{beginning} {first.day}_{closing} {last.day} {to}",
    ]
  }

  ways
}

// The ways to name these dates, or their months, with the shelves that each must give.
pub fn ways_to_name(dates: [Date], style: Style) -> List<(Text, Text)> {
  date = dates[0]
  month = when.month_name(date.month)
  var ways: List<(Text, Text)> = [
    ("{month} {date.day}", "{date}"),
    ("the {date.day}th day of {month}", "{date}"),
    ("{when.weekday_name(date)}, {date.day} {month}", "{date}"),
    ("the month of {month}", "{date.year_month()}"),
  ]

  // One year at the end dates the whole list, so here it has to be the first date's too.
  if dates[dates.size - 1].year != date.year { ways.clear() }
  weekdays = style.list(dates.map(each => Text(when.weekday_name(each))))
  for list in ways_to_list(dates, style) {
    ways.push(("{weekdays}, {list}", on_days(dates, is_certain: not style.is_choice)))
  }

  in_full = dates.map(each => "{when.month_name(each.month)} {each.day}")
  ways.push((style.list(in_full), on_days(dates, is_certain: not style.is_choice)))
  ways
}

pub fn ordinal_in_words(day: time.Day) -> Text {
  words = """
    first second third fourth fifth sixth seventh eighth ninth tenth eleventh twelfth thirteenth
    fourteenth fifteenth sixteenth seventeenth eighteenth nineteenth twentieth
    """.words()
    .list()
  match day {
    30 => "thirtieth"
    31 => "thirty-first"
    21..=29 => "twenty-{words[day - 21]}"
    else => words[day - 1]
  }
}
