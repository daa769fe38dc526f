// Works out which dates a phrase can mean, given the day that its article was published.
import time { Date, days_between }
import ./when { Weekday, When }

// Which Friday, say, the writer meant.
pub type Which =
  | last    // "last Friday"
  | next    // "next Friday"
  | this    // "this Friday"
  | past    // "this past Friday"
  | coming  // "this coming Friday"
  | unsaid  // "on Friday"

// What a phrase says, apart from any publication date.
pub type Meaning =
  | days_away(i16)  // "yesterday" is -1
  | weekday(Weekday, Which)

// Each of `readings` is a plausible date. There are none if the date is off the calendar.
pub type Dating { pub readonly readings: List<When>, pub readonly is_uncertain: Bool }
  claim if @readings.size > 1 { @is_uncertain }

fn Dating.of(take readings: List<When>) -> Dating {
  Dating { is_uncertain: readings.size > 1, readings }
}

pub fn resolve(meaning: Meaning, published: Date) -> Dating {
  // "Yesterday" and its like are exactly that far from the article's own day, and are certain.
  claim if meaning is :days_away(days) and published.plus_days(days) is not none {
    result.readings is [:day(date)]
      and days_between(published, date) == days
      and not result.is_uncertain
  }

  // A named weekday only ever gives days of that name, on the side that the writer said.
  claim if meaning is :weekday(weekday, which) {
    every reading in result.readings {
      reading is :day(date)
        and date.weekday() == weekday.number()
        and is_within_reach(which, days_between(published, date))
    }
  }

  // The nearest such day on that side is never left out.
  claim if meaning is :weekday(weekday, which) {
    every gap in -7..8 {
      if published.plus_days(gap) is some(date)
          and date.weekday() == weekday.number()
          and is_nearest(which, gap) {
        result.readings.has(:day(date))
      }
    }
  }

  match meaning {
    :days_away(days) => Dating.of(days_from(published, [days]))
    :weekday(weekday, which) => Dating.of(weekday_dates(published, weekday, which))
  }
}

spec fn is_within_reach(which: Which, gap: Int) -> Bool {
  match which {
    :last => -13 <= gap <= -1
    :next => 1 <= gap <= 13
    :past => -7 <= gap <= -1
    :coming => 1 <= gap <= 7
    :this | :unsaid => -7 <= gap <= 7
  }
}

spec fn is_nearest(which: Which, gap: Int) -> Bool {
  match which {
    :last | :past => gap < 0
    :next | :coming => gap > 0
    :this => 0 <= gap < 7
    :unsaid => true
  }
}

fn days_from(published: Date, offsets: [Int]) -> List<When> {
  var days = List<When>()
  for offset in offsets {
    if published.plus_days(offset) is some(date) { days.push(:day(date)) }
  }

  days
}

fn weekday_dates(published: Date, weekday: Weekday, which: Which) -> List<When> {
  days_from(published, weekday_offsets(published.weekday(), weekday.number(), which))
}

// Returns how many days from publication a named weekday may be, in rising order.
fn weekday_offsets(printed_on: Int, named: Int, which: Which) -> List<Int> {
  require 1 <= printed_on <= 7 and 1 <= named <= 7

  // Negative if the named day has already gone by in the paper's own week.
  in_week = named - printed_on
  before = if in_week < 0 { in_week } else { in_week - 7 }
  after = if in_week > 0 { in_week } else { in_week + 7 }

  match which {
    // Many writers skip a day that's in the same week, or that they'd call yesterday or tomorrow.
    :last => if in_week < 0 or before == -1 { [before - 7, before] } else { [before] }
    :next => if in_week > 0 or after == 1 { [after, after + 7] } else { [after] }
    :this => if in_week < 0 { [before, after] } else { [in_week] }
    :past => [before]
    :coming => [after]
    :unsaid => if in_week == 0 { [before, 0, after] } else { [before, after] }
  }
}
