// Fills in the days between the two ends of a span of dates.
import time { Date, Day, Month, days_between }
import ./dating { Dating, Flaw, Meaning }
import ./when { When }

part span_rules

// A longer span has only its ends.
const most_days = 31

// Even 29 February comes round within this many years.
const most_years: i16 = 8

// One reading of a span.
data Ends { first: Date, last: Date } where days_between(first, last) > 0

// Returns a dating for each day in turn, or none if the span has only its ends. `beginning` and
// `closing` are how its `first` and `last` dates would be dated by themselves.
pub fn days(beginning: Dating, first: Meaning, last: Meaning, closing: Dating) -> List<Dating>? {
  // From a first date with one reading, a span goes on a day at a time, and is as sure as that
  // date.
  claim if beginning.readings is [:day(start)] and result is some(all) {
    all.size <= 31 and every at, day in all {
      day.readings is [:day(date)]
        and days_between(start, date) == at
        and day.flaws == beginning.flaws
    }
  }

  // It stops on just the day that its last date names. It's listed if there's such a day within 31,
  // unless its first date is a misprint.
  claim if beginning.readings is [:day(start)] {
    (result is not none)
      == (not is_misprint(beginning)
        and any end: Date { is_span(start, end, first, last, closing) })
  }

  claim if beginning.readings is [:day(start)] and result is some(all) {
    every end: Date {
      if is_span(start, end, first, last, closing) { all.size == days_between(start, end) + 1 }
    }
  }

  // A span with several readings is listed if each of them would be.
  claim if not is_misprint(beginning) and are_all_spans(beginning.readings, first, last, closing) {
    result is not none
  }

  // However many readings it has, it's on every day between the ends of each, and nothing else.
  claim if result is some(all) {
    every when: When {
      (any day in all { day.readings.has(when) })
        == (when is :day(date) and is_in_span(date, beginning.readings, first, last, closing))
    }
  }

  claim if result is some(all) {
    all.size >= 2 and every day in all { day.flaws == beginning.flaws }
  }

  if beginning.flaws.has(:no_such_day) or beginning.flaws.has(:wrong_weekday) { return none }
  readings = try ends_of(beginning.readings, first, last, closing)
  prove every start: Date {
    every end: Date {
      if beginning.readings.has(:day(start)) and is_span(start, end, first, last, closing) {
        days_between(start, end) > 0 and readings.has(Ends { first: start, last: end })
      }
    }
  }

  datings_of(readings, beginning.flaws)
}

// Dates the last date of a span that has only its ends, as the first such day after each reading of
// `beginning`. Returns none if its own words say which one it is, as in "to March 2 last".
pub fn far_end(beginning: Dating, last: Meaning) -> Dating? {
  var all = Dating { readings: [] }
  for when in beginning.readings {
    start = when.last_day()
    end = dating.resolve(try as_first_after(start, last), start)
    for reading in end.readings { all.readings.push_unique(reading) }
    for flaw in end.flaws { all.flaws.push_unique(flaw) }
  }

  if all.readings.is_empty() { none } else { all }
}

// Rewords a date so that, counted from `start`, it means the first such day after that.
fn as_first_after(start: Date, last: Meaning) -> Meaning? {
  match last {
    :bare_date(day, :unsaid, weekday) => :bare_date(day, :coming, weekday)
    :date(day, :named(month, :unsaid | :maybe_past), weekday) => {
      for years in 0..=most_years {
        if Date.of(start.year + years, month, day) is some(date) and days_between(start, date) > 0 {
          return :date(day, :of_year(month, :away(years)), weekday)
        }
      }

      // There's never such a day, so it will only give its month.
      :date(day, :named(month, :coming), weekday)
    }
    else => none
  }
}

fn datings_of(readings: [Ends], flaws: [Flaw]) -> List<Dating> {
  claim every ends in readings {
    every date: Date {
      gap = days_between(ends.first, date)
      if 0 <= gap <= days_between(ends.first, ends.last) {
        gap < result.size and result[gap].readings.has(:day(date))
      }
    }
  }

  claim every day in result {
    day.flaws == flaws and every when in day.readings {
      when is :day(date) and any ends in readings {
        0 <= days_between(ends.first, date) <= days_between(ends.first, ends.last)
      }
    }
  }

  each_day(readings).map(day => Dating { readings: without_repeats(day), flaws })
}

// Two readings of a span may end on the same day, as in "the 1st of the month to March 2".
fn without_repeats(readings: [When]) -> List<When> {
  claim every when: When { result.has(when) == readings.has(when) }
  claim if readings.size == 1 { result == readings }
  claim every when in result { result.count_of(when) == 1 }

  var kept = List<When>()
  for when in readings { kept.push_unique(when) }
  kept
}

// Returns the ends of a span from each of `starts`, or none if it can't be listed in full.
fn ends_of(starts: [When], first: Meaning, last: Meaning, closing: Dating) -> List<Ends>? {
  claim if starts is [:day(start)] {
    (result is not none) == any end: Date { is_span(start, end, first, last, closing) }
  }

  claim if are_all_spans(starts, first, last, closing) { result is not none }
  claim if result is some(all) {
    0 < all.size <= starts.size and every ends: Ends {
      all.has(ends)
        == (starts.has(:day(ends.first)) and is_span(ends.first, ends.last, first, last, closing))
    }
  }

  var readings = List<Ends>()
  for done, when in starts {
    invariant every ends: Ends {
      readings.has(ends)
        == (starts[..done].has(:day(ends.first))
          and is_span(ends.first, ends.last, first, last, closing))
    }

    :day(start) = when else return none

    // As with any date, its weekday or its being a leap day may choose among the years.
    end = closing_date(start, first, last, closing) else continue
    if days_between(start, end) >= most_days { return none }
    readings.push(Ends { first: start, last: end })
  }

  if readings.is_empty() { none } else { readings }
}

// Returns where a span that begins on `start` ends, or none if there's no such day.
fn closing_date(start: Date, first: Meaning, last: Meaning, closing: Dating) -> Date? {
  claim if result is some(end) { days_between(start, end) > 0 }
  claim every end: Date {
    is_span(start, end, first, last, closing) == (result == end and days_between(start, end) < 31)
  }

  (date, weekday) = match last {
    :bare_date(day, _, weekday) => (next_numbered(start, day), weekday)
    :date(day, :named(month, which), weekday)
      if which is :unsaid | :maybe_past | :by_now | :from_now or share_month(first, last) =>
        (next_dated(start, month, day), weekday)
    :date_after_year(day, month, weekday, _) => (next_dated(start, month, day), weekday)
    else => return own_date(start, closing)
  }

  end = try date
  if weekday is some(printed) and printed.number() != end.weekday() { none } else { end }
}

// In "last March 3 to 10", the word "last" is only about the first day.
fn share_month(first: Meaning, last: Meaning) -> Bool {
  first is :date(_, one, _) and last is :date(_, another, _) and one == another
}

fn next_dated(start: Date, month: Month, day: Day) -> Date? {
  claim if result is some(end) {
    end.month == month and end.day == day and days_between(start, end) > 0
  }

  claim every end: Date {
    if end.month == month and end.day == day and 0 < days_between(start, end) < 31 { result == end }
  }

  year = if (month, day) > (start.month, start.day) { start.year } else { start.year + 1 }
  Date.of(year, month, day)
}

fn next_numbered(start: Date, day: Day) -> Date? {
  claim if result is some(end) { days_between(start, end) > 0 }
  claim every end: Date {
    (result == end)
      == (end.day == day
        and start.year_month().months_until(end.year_month())
          == if day > start.day { 0 } else { 1 })
  }

  month = if day > start.day { start.year_month() } else { try start.year_month().plus_months(1) }
  Date.of(month.year, month.month, day)
}

// A last date that gives its own year, or its like, only goes with a first date shortly before it.
fn own_date(start: Date, closing: Dating) -> Date? {
  if not closing.flaws.is_empty() { return none }
  for when in closing.readings {
    if when is :day(date) and 0 < days_between(start, date) < most_days { return date }
  }

  none
}

// Gives the readings of the first day, then those of the second, and so on. If only some of them
// cross a leap day, the others repeat their last day, so that no day looks surer than the rest.
fn each_day(readings: [Ends]) -> List<List<When>> {
  // Each reading has every day between its ends.
  claim every which, ends in readings {
    every gap in 0..days_between(ends.first, ends.last) + 1 {
      gap < result.size
        and result[gap].get(which) is :day(date)
        and days_between(ends.first, date) == gap
    }
  }

  // It has no other, and every day has as many readings as the span does.
  claim every day in result {
    day.size == readings.size and every which, ends in readings {
      day[which] is :day(date)
        and days_between(ends.first, date) >= 0
        and days_between(date, ends.last) >= 0
    }
  }

  claim if readings is [only] { result.size == days_between(only.first, only.last) + 1 }

  longest = readings.map(ends => ends.length()).max() else return []
  List.filled_by(longest + 1, at => readings.map(ends => :day(ends.day(at))))
}

fn Ends.length(self) -> Int { days_between(@first, @last) }

fn Ends.day(self, at: Size) -> Date {
  @first.plus_days(min(at, @length())) else panic("it's between two dates")
}
