// Marks that join the days of a run: "Friday & Saturday", "Jan. 16-17-18", "Jan. 10—12".
import ../when { Weekday }
import ./helpers { dates_near, filed, highlighted, on_days, printed_on, ways_to_write }

test "punctuation doesn't break a run" {
  expect filed("The play will be given Friday & Saturday, Jan. 21 & 22.") == "1927-01-21 1927-01-22"
  run = each("Sunday-Monday-Tuesday, Jan. 16-17-18", "Sunday, Monday, Tuesday, Jan. 16, 17, 18")
  expect filed("The play will be given {run}.") == "1927-01-16 1927-01-17 1927-01-18"
}

test "punctuation doesn't part a run from its week" {
  run = each("Monday till Wednesday", "Monday-Wednesday", "Monday, Tuesday, Wednesday")
  expect filed("The fair was held {run} of last week.") == "1926-12-27 1926-12-28 1926-12-29"
  expect filed("It was held Tuesday, last week.") == "1926-12-28"
}

test "punctuation that belongs to something else joins nothing" {
  expect filed("He died Tuesday, last week's paper said.") == "1927-01-04 week 1926-12-27"
  expect filed("It met Tuesday, next week on Friday it meets.") == "1927-01-04 1927-01-14"
  expect filed("It runs Jan. 10-12 - 25 cents.") == "1927-01-10 1927-01-11 1927-01-12"
  expect filed("It was sold to Smith & May in 1902.") == "1902"
}

test "dates are joined like weekdays" {
  expect filed(each("It is Jan. 10 & 12 & 14.", "It is Jan. 10-12-14.", "It is 10–12–14 January."))
    == "1927-01-10 1927-01-12 1927-01-14"
  expect filed(each("It is Jan. 10 till 12.", "It is the 10th thru 12th of January."))
    == "1927-01-10 1927-01-11 1927-01-12"
}

// The ways to join a list without "and". Two weekdays with a dash between them are a span instead.
fn punctuations(items: [Text]) -> List<Text> {
  last = items.size - 1
  var lists: List<Text> = [
    items.join(" & "),
    items.join(", "),
    "{items[..last].join(", ")} & {items[last]}",
  ]

  if items.size > 2 {
    lists += [items.join("-"), items.join("–"), items.join(" - ")]
  }

  lists
}

test "however a list is punctuated, it has the same days of its week" (
  first: Weekday,
  second: Weekday,
  others: List<Weekday>,
  day: u16,
) {
  published = printed_on(day)
  names = ([first, second] + others.first_items(3)).map(weekday => Text(weekday.title))
  for which in ["last", "this", "next"] {
    expected = filed("It was held {names.join(" and ")} of {which} week.", published)
    for list in punctuations(names) {
      for run in ["{list} of {which} week", "{list}, {which} week", "{list} nights, {which} week"] {
        expect filed("It was held {run}.", published) == expected
        expect highlighted("It was held {run}.", published) == [run]
      }
    }
  }
}

test "however a list and its dates are punctuated, it's on those dates alone" (
  start: u8,
  gap: u8,
  gaps: List<u8>,
  day: u16,
) {
  published = printed_on(day)
  dates = dates_near(published, start, [gap] + gaps)
  for weekdays in punctuations(dates.map(date => Text(when.weekday_name(date)))) {
    for names in ways_to_write(dates) {
      for list in punctuations(names) {
        sentence = "The play is {weekdays}, {list} under the elms."
        expect filed(sentence, published) == on_days(dates, is_certain: true)
        expect highlighted(sentence, published) == ["{weekdays}, {list}"]
      }
    }
  }
}

test "an em dash joins a span, but not a dateline to a count" {
  expect filed("The revival is Jan. 10—12") == "1927-01-10 1927-01-11 1927-01-12"
  expect filed("DOVER, Jan. 3—14 men were hurt") == "1927-01-03"
}

const long_dashes: [Str] = ["—", "--", " — ", " -- "]

test "before a day's number, an em dash or two hyphens join what a hyphen does" (
  start: u8,
  gap: u8,
  day: u16,
) {
  published = printed_on(day)
  dates = dates_near(published, start, [gap, gap / 7])
  (first, last) = (dates[0], dates[1])
  (from, to) = (when.month_name(first.month), when.month_name(last.month))
  weekdays = "{when.weekday_name(first)} to {when.weekday_name(last)}"
  var ways: List<Text> = [
    "{first.day} {from}_{last.day} {to}",
    "{from} {first.day}_{last.day}th",
    "the {first.day}th of {from}_the {last.day}th of {to}",
  ]

  if first.month == dates[2].month {
    ways += [
      "{from} {first.day}_{last.day}",
      "{from} {first.day}_{last.day}, 1902",
      "{from} {first.day}_{last.day}_{dates[2].day}",
      "{first.day}_{last.day} {to}",
      "{weekdays}, {from} {first.day}_{last.day}",
    ]
  }

  for way in ways {
    for frame in [
      "It is _.",
      "The _ revival is full.",
      "It is moved from _.",
      "DOVER, _ were hurt.",
    ] {
      for dash in long_dashes {
        hyphen = if dash.starts_with(" ") { " - " } else { "-" }
        (long, short) =
          (frame.replace("_", way.replace("_", dash)), frame.replace("_", way.replace("_", hyphen)))
        expect (long, filed(long, published)) == (long, filed(short, published))
        expect highlighted(long, published).map(words => words.replace(dash, hyphen))
          == highlighted(short, published)
      }
    }
  }
}

test "a long dash before anything else ends a dateline" {
  dash = long_dashes[each(0..4)]
  expect filed("Jan. 3{dash}{each("14 men were hurt", "8 p.m.", "25 cents")}.") == "1927-01-03"
  expect filed("DOVER, Jan. 3{dash}The 14th of January is set.") == "1927-01-03 1927-01-14"
  expect filed("It is in March—14 January, 1902, was the first.") == "1902-01-14 1927-03"
  expect filed("DOVER, Jan. 3{dash}Jan. 14 is set.") == "1927-01-03 1927-01-14"
  expect filed("DOVER, Jan. 3{dash}14 years ago it burned.") == "1913 1927-01-03"
}
