// Spans of weekdays, placed by a week, a verb or dates: "Monday to Friday of last week".
import time { Date }
import ../samples { story_of }
import ../when { Weekday }
import ./helpers {
  Style, after, dates_near, filed, from_to, highlighted, on_days, printed_on, span_links,
  ways_to_list, ways_to_write,
}

test "a span of weekdays is counted back from its last day" {
  expect filed("Court sat from Monday to Wednesday of last week.")
    == "1926-12-27 1926-12-28 1926-12-29"
  expect filed("She stayed from Saturday until Monday of this week.")
    == "1927-01-01 1927-01-02 1927-01-03"
}

test "a span can be part of a list" {
  expect filed("It was held Monday and Wednesday to Friday of last week.")
    == "1926-12-27 1926-12-29 1926-12-30 1926-12-31"
  expect filed("It was held Monday to Wednesday.") == "1927-01-03 1927-01-04 1927-01-05"
  expect filed("It will be held Monday and Wednesday to Friday.")
    == "1927-01-10 1927-01-12 1927-01-13 1927-01-14"
}

test "a span has every day from its first weekday to its last" (
  first: Weekday,
  last: Weekday,
  day: u16,
) {
  published = printed_on(day)
  for week in ["of last week", "of this week", "of next week"] {
    ends = story_of("{last.title} {week}", published).mentions[0].dating.readings
    var days = List<Date>()
    for end in ends {
      days.push(end.first_day())
      for back in 1..=7 {
        date = after(end.first_day(), -back)
        days.push(date)
        if date.weekday() == first.number() { break }
      }
    }

    for link in span_links {
      span = "{first.title}{link}{last.title} {week}"
      expect filed("Court sat from {span}.", published) == on_days(days, is_certain: ends.size == 1)
      expect highlighted("Court sat from {span}.", published) == [span]
    }
  }
}

test "a span of weekdays goes by the words before it" {
  expect filed("The revival will be held Monday through Friday.")
    == from_to("1927-01-10", "1927-01-14")
  expect filed("The revival was held Wednesday through Saturday.")
    == from_to("1926-12-29", "1927-01-01")
  expect filed("The revival was held last Monday to Wednesday.")
    == "1926-12-27? 1926-12-28? 1926-12-29? 1927-01-03? 1927-01-04? 1927-01-05?"
  expect filed("The office is open Monday to Friday.")
    == "1926-12-31? 1927-01-03? 1927-01-07? 1927-01-10?"
}

test "other words that place a span of weekdays" {
  expect filed(
    each(
      "It will be held from Monday to Wednesday.",
      "It will be held Monday to Wednesday next.",
      "It is next week on Monday to Wednesday.",
    )
  ) == "1927-01-10 1927-01-11 1927-01-12"
  expect filed("It is a week from next Monday to Tuesday.") == "1927-01-10 1927-01-11"
  expect filed("It was moved from Monday to Friday of last week.") == "1926-12-27 1926-12-31"
  expect filed("It was postponed from next Monday to Friday.") == "1927-01-10 1927-01-14"
}

test "weekdays that only look like the ends of a span have nothing between them" {
  expect filed("They went Tuesday to Sunday school.") == "1927-01-04"
  expect filed("They went Tuesday to Monday's sale.") == "1927-01-03? 1927-01-04 1927-01-10?"
  expect filed("It was held Monday noon until Monday night of last week.") == "1926-12-27"
  expect filed("It will be held Monday noon until Monday night.") == "1927-01-03? 1927-01-10"
}

// Words around a span, and whether they put it behind the paper.
const span_frames: [(Str, Bool)] = [
  ("It is last _.", true),
  ("It is this past _.", true),
  ("It was held _.", true),
  ("They met on _.", true),
  ("It is next _.", false),
  ("It is this _.", false),
  ("It is this coming _.", false),
  ("It will be held _.", false),
  ("It is to open _.", false),
]

test "one end of a span is dated as if it stood alone, and the rest are counted from it" (
  first: Weekday,
  last: Weekday,
  day: u16,
) {
  published = printed_on(day)
  for (frame, is_past) in span_frames {
    (known, other, step) = if is_past { (last, first, -1) } else { (first, last, 1) }
    alone = story_of(frame.replace("_", known.title), published).mentions[0].dating
    var days = List<Date>()
    for reading in alone.readings {
      days.push(reading.first_day())
      for count in 1..=7 {
        date = after(reading.first_day(), count * step)
        days.push(date)
        if date.weekday() == other.number() { break }
      }
    }

    for link in span_links {
      span = "{first.title}{link}{last.title}"
      sentence = frame.replace("_", span)
      expect filed(sentence, published) == on_days(days, is_certain: not alone.is_uncertain())
      expect highlighted(sentence, published) is [words] and words.ends_with(span)
    }
  }
}

test "with no such words, a span of weekdays has only its ends" (
  first: Weekday,
  last: Weekday,
  day: u16,
) {
  published = printed_on(day)
  for link in span_links {
    expect filed("It is open {first.title}{link}{last.title}.", published)
      == filed("It is open {first.title}; also {last.title}.", published)
  }
}

test "dates after a span of weekdays are those of its ends" {
  run = "Friday-Saturday, Jan. 21-22"
  expect filed("The play will be given {run}.") == "1927-01-21 1927-01-22"
  expect highlighted("The play will be given {run}.") == [run]
  expect filed("The sale will be held Monday to Wednesday, Jan. 17 to 19.")
    == "1927-01-17 1927-01-18 1927-01-19"
  expect filed("The meeting was changed from Monday to Friday, Jan. 14.") == "1927-01-10 1927-01-14"
}

test "other dates that place a span of weekdays" {
  expect filed(
    each(
      "It will be held Monday to Wednesday, the 19th.",
      "It will be held Monday to Wednesday (Jan. 19).",
      "It will be held Monday to Wednesday, the 17th through the 19th.",
      "It will be held Monday to Wednesday, Jan. 19, and 30 cents is the price.",
    )
  ) == "1927-01-17 1927-01-18 1927-01-19"
  expect filed("It is Monday and Wednesday to Friday, Jan. 17 and 19 to 21.")
    == "1927-01-17 1927-01-19 1927-01-20 1927-01-21"
  expect filed("It is Monday-Tuesday, Jan. 17-18 and 24-25.")
    == "1927-01-17 1927-01-18 1927-01-24 1927-01-25"
  expect filed("It is Monday to Wednesday, Jan. 31 to Feb. 2, and Feb. 9.")
    == "1927-01-31 1927-02-01 1927-02-02 1927-02-09"
  expect filed("It is Monday to Wednesday and Thursday, Jan. 17-20.")
    == from_to("1927-01-17", "1927-01-20")
  expect filed("It was held Monday to Tuesday (March 4 is next).")
    == "1926-03-04? 1927-01-03 1927-01-04 1927-03-04?"
}

test "a span of weekdays whose dates disagree with it is uncertain" {
  expect filed("It is Monday to Friday, Jan. 11 to 15.")
    == "1927-01-10? 1927-01-11? 1927-01-14? 1927-01-15?"
  expect filed("It is Monday to Friday, Jan. 13.")
    == from_to("1927-01-10", "1927-01-14", is_certain: false)
  expect filed("It is Monday to Friday, Feb. 30.") == "1927-02?"
}

test "a span of weekdays with its dates is on those days alone" (start: u8, gap: u8, day: u16) {
  published = printed_on(day)
  ends = dates_near(published, start, [gap])
  days = ends[0].through(ends[1])
  verb = if ends[0] > published {
    "will be held"
  } else if ends[1] < published {
    "was held"
  } else {
    "is"
  }

  var all_dates = ways_to_write([ends[1]]).map(names => names[0]) + ways_to_list(ends, :ands)
  all_dates += ways_to_list(days, :commas)
  for link in span_links {
    spanned = ways_to_write(ends).map(names => names.join(link))
    for dates in all_dates + spanned {
      span = "{when.weekday_name(ends[0])}{link}{when.weekday_name(ends[1])}, {dates}"
      sentence = "It {verb} {span} under the elms."
      expect filed(sentence, published) == on_days(days, is_certain: true)
      expect highlighted(sentence, published) == [span]
    }

    // The same days, named one by one.
    weekdays = Style.commas.list(days.map(date => Text(when.weekday_name(date))))
    for dates in spanned {
      expect filed("It is {weekdays}, {dates} under the elms.", published)
        == on_days(days, is_certain: true)
    }

    for dates in spanned + [all_dates[0]] {
      span = "{when.weekday_name(ends[0])}{link}{when.weekday_name(ends[1])}, {dates}"
      expect filed("It was moved from {span}.", published) == on_days(ends, is_certain: true)
    }
  }
}
