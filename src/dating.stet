// Works out which dates a phrase can mean, given the day that its article was published.
import time { Date, Day, Month, Year, YearMonth, days_between }
import ./when { Weekday, When }

part dating_rules, week_dating, month_dating

// Which Friday, say, the writer meant.
pub type Which =
  | last        // "last Friday"
  | next        // "next Friday"
  | this        // "this Friday"
  | past        // "this past Friday"
  | coming      // "this coming Friday"
  | by_now      // "died on Friday"
  | from_now    // "will meet on Friday"
  | unsaid      // "on Friday"
  | maybe_past  // "was born March 4"

// What a phrase says, apart from any publication date.
pub type Meaning =
  | days_away(i16)              // "yesterday" is -1
  | days_away_on(i16, Weekday)  // "tomorrow (Friday)"
  | weekday(Weekday, Which)
  | weekday_week(Weekday, Which, tense: Which)  // "this Tuesday week"
  | week(i16)                                   // "last week" is -1
  | weekday_of_week(Weekday, i16)               // "Tuesday of last week"
  | weekend(Which)
  | year(YearName)
  | month(MonthName)
  | date(Day, MonthName, Weekday?)  // "Tuesday, the third of last month"
  | bare_date(Day, Which, Weekday?)  // "on the 3rd"
  | date_after_year(Day, Month, Weekday?, YearName)  // "in 1851, on March 4"
  | no_readings  // a phrase that only has a date when it's read another way

// How far a day of a span is from the weekday that it's counted from.
pub type Offset = Int where -7 <= it <= 7

pub type YearName =
  | away(i16)  // "last year" is -1
  | numbered(Year)
  | unknown  // "that year", "'51"

pub type MonthName =
  | away(i16)                 // "last month" is -1
  | named(Month, Which)       // "next March"
  | of_year(Month, YearName)  // "March 1926"

// Why a phrase can't be taken as it's printed.
pub table Flaw    | message: Str {
  no_such_day     | "that month has no such day"
  wrong_weekday   | "the weekday doesn't match the date"
  choice_of_dates | "the article gives a choice of dates"
  rough_date      | "the article only gives the date roughly"
  after_her       | "after \"her\" this may not be a date, as in \"her last Sunday here\""
  part_of_length  | "this may be only the end of a longer length of time"
  after_for       | "after \"for\" this may say how long, and not when"
  after_year      | "the year just before this date may or may not go with it"
  after_opening   | "it may or may not be within the time that its sentence opens with"
}

// Each of `readings` is a plausible date. There are none if the date is off the calendar.
pub data Dating { readings: List<When>, flaws: List<Flaw> = [] }

pub fn Dating.is_uncertain(self) -> Bool {
  claim result
    == (@flaws.size > 0 or any one in @readings {
      any another in @readings { one != another }
    })

  @readings.any(when => when != @readings[0]) or not @flaws.is_empty()
}

pub fn resolve(meaning: Meaning, published: Date) -> Dating {
  // "Yesterday" and its like are exactly that far from the article's own day, and are certain.
  claim if meaning is :days_away(days) and published.plus_days(days) is not none {
    result.readings is [:day(date)]
      and days_between(published, date) == days
      and not result.is_uncertain()
  }

  // "Tomorrow (Friday)" is that day too. If that's no Friday, the nearest one is given as well.
  claim if meaning is :days_away_on(days, weekday) and published.plus_days(days) is some(named) {
    result.flaws.is_empty() == fits(weekday, named) and every when: When {
      result.readings.has(when) == (when is :day(date) and is_correction(date, named, weekday))
    }
  }

  // A named weekday gives every plausible day of that name, and nothing else.
  claim if meaning is :weekday(weekday, which) {
    every when: When {
      result.readings.has(when)
        == (when is :day(date)
          and date.weekday() == weekday.number()
          and is_plausible(which, published.weekday(), days_between(published, date)))
    }
  }

  // "Tuesday week" is a week further off than each day that "Tuesday" can mean, and nothing else.
  claim if meaning is :weekday_week(weekday, which, tense) {
    every when: When {
      result.readings.has(when)
        == (when is :day(date)
          and date.weekday() == weekday.number()
          and is_week_further(which, tense, published.weekday(), days_between(published, date)))
    }
  }

  // A weekend is under both days of each weekend that it can mean, and nothing else.
  claim if meaning is :weekend(which) {
    every when: When {
      result.readings.has(when) == (when is :day(date) and is_in_weekend(date, which, published))
    }
  }

  // "Tuesday of last week" is the Tuesday in that week, and nothing else.
  claim if meaning is :weekday_of_week(weekday, weeks) {
    every when: When {
      result.readings.has(when)
        == (when is :day(date)
          and date.weekday() == weekday.number()
          and is_in_week(date, weeks, published))
    }
  }

  // "Last week" and "next year" are just that week and that year.
  claim if meaning is :week(weeks) {
    every date: Date {
      result.readings.has(:week(date))
        == (date.weekday() == 1 and is_in_week(date, weeks, published))
    }
  }

  claim if meaning is :year(name) {
    every year: Year {
      result.readings.has(:year(year)) == is_year_named(year, name, published)
    }
  }

  claim if meaning is :no_readings { result.readings.is_empty() }

  // Only a numbered day, or a weekday that's given to a day, can be a misprint.
  claim result.flaws.is_empty()
    or meaning is :days_away_on(_, _)
    or meaning is :date(_, _, _) | :bare_date(_, _, _) | :date_after_year(_, _, _, _)

  // A vague month stays vague, and so does a week or a year.
  claim if meaning is :week(_) {
    every reading in result.readings { reading is :week(_) }
  }

  claim if meaning is :month(_) {
    every reading in result.readings { reading is :month(_) }
  }

  claim if meaning is :year(_) {
    every reading in result.readings { reading is :year(_) }
  }

  // "In March" is under every March that it can mean, and no other.
  claim if meaning is :month(name) {
    every month: YearMonth {
      result.readings.has(:month(month)) == is_month_named(month, name, none, published)
    }
  }

  // "Last month" is the month before the article's own, whatever the day or the year.
  claim if meaning is :month(:away(months)) and published.plus_months(months) is some(date) {
    result.readings == [:month(date.year_month())] and not result.is_uncertain()
  }

  // "Jan. 14" or "on the 3rd" is under every date that it can mean, and no other. A weekday beside
  // it chooses among them.
  claim if meaning is :date(_, _, weekday) | :bare_date(_, _, weekday) and any date: Date {
    is_date_named(date, meaning, published) and fits(weekday, date)
  } {
    result.flaws.is_empty() and every when: When {
      result.readings.has(when)
        == (when is :day(date) and is_date_named(date, meaning, published) and fits(weekday, date))
    }
  }

  // If the weekday fits none of them, it's under each one and the nearest such weekday.
  claim if meaning is :date(_, _, some(weekday)) | :bare_date(_, _, some(weekday))
      and any date: Date { is_date_named(date, meaning, published) }
      and not any date: Date {
        is_date_named(date, meaning, published) and fits(weekday, date)
      } {
    result.flaws == [:wrong_weekday] and every when: When {
      result.readings.has(when)
        == (when is :day(date) and any named: Date {
          is_date_named(named, meaning, published) and is_correction(date, named, weekday)
        })
    }
  }

  // If there's no such day, it's only under the months.
  claim if meaning is :date(day, name, _)
      and not any date: Date { is_date_named(date, meaning, published) } {
    result.flaws == [:no_such_day] and every when: When {
      result.readings.has(when)
        == (when is :month(month) and is_month_named(month, name, day, published))
    }
  }

  // "The third of last month" is that very day. If that month is too short, it's only the month.
  claim if meaning is :date(day, :away(months), none)
      and published.plus_months(months) is some(near) {
    if Date.of(near.year, near.month, day) is some(date) {
      result.readings == [:day(date)] and not result.is_uncertain()
    } else {
      result.readings == [:month(near.year_month())] and result.is_uncertain()
    }
  }

  // "March 4, 1851" is that very day.
  claim if meaning is :date(day, :of_year(month, :numbered(year)), none)
      and Date.of(year, month, day) is some(date) {
    result.readings == [:day(date)] and not result.is_uncertain()
  }

  // "In 1851, on March 4" is always under that day in 1851.
  claim if meaning is :date_after_year(day, month, none, :numbered(year))
      and Date.of(year, month, day) is some(date) {
    result.readings.has(:day(date))
  }

  // A numbered day is never taken for another, unless a weekday beside it disagrees.
  claim if meaning is :date(day, _, weekday) and (weekday is none or not result.is_uncertain()) {
    every reading in result.readings {
      if reading is :day(date) { date.day == day }
    }
  }

  match meaning {
    :days_away(days) => Dating { readings: days_from(published, [days]) }
    :days_away_on(days, weekday) => if published.plus_days(days) is some(date) {
      check_weekday([date], weekday)
    } else {
      Dating { readings: [] }
    }
    :weekday(weekday, which) => Dating { readings: weekday_dates(published, weekday, which) }
    :weekday_week(weekday, which, tense) => Dating {
      readings: days_a_week_further(published, weekday, which, tense),
    }
    :week(weeks) => Dating { readings: weeks_away(published, weeks) }
    :weekday_of_week(weekday, weeks) => Dating { readings: days_in_week(published, weekday, weeks) }
    :weekend(which) => Dating { readings: weekend_days(published, which) }
    :year(name) => Dating {
      readings: if year_named(name, published) is some(year) { [:year(year)] } else { [] },
    }
    :month(name) => Dating {
      readings: months_named(name, published, none).map(month => :month(month)),
    }
    :date(day, name, weekday) => {
      months = months_named(name, published, day)
      prove every month in months {
        if Date.of(month.year, month.month, day) is some(date) {
          is_date_named(date, meaning, published)
        }
      }

      day_in_months(day, months, weekday)
    }
    :bare_date(day, which, weekday) => check_weekday(days_numbered(day, published, which), weekday)
    :date_after_year(day, month, weekday, year) => either(
      day_in_months(day, months_named(:of_year(month, year), published, day), weekday),
      day_in_months(day, months_named(:named(month, :unsaid), published, day), weekday),
      :after_year,
    )
    :no_readings => Dating { readings: [] }
  }
}

// Dates the day that's `offset` days from the one that's named. If a date disagrees with its
// weekday, the count is from the weekday.
pub fn count_from(meaning: Meaning, offset: Offset, published: Date) -> Dating {
  claim if offset == 0 { result == resolve(meaning, published) }

  // Each day of a span of weekdays has the weekday that's due.
  claim if meaning is :weekday(weekday, _) | :weekday_of_week(weekday, _) {
    every reading in result.readings {
      reading is :day(date) and (date.weekday() + 14 - offset - weekday.number()) % 7 == 0
    }
  }

  // It's exactly that far from each date that its end can have, and has no other date.
  claim if meaning is :weekday(_, _) | :weekday_of_week(_, _) {
    every date: Date {
      result.readings.has(:day(date))
        == (date.plus_days(-offset) is some(end)
          and resolve(meaning, published).readings.has(:day(end)))
    }
  }

  // So is each day of "Monday to Friday, Jan. 14", from whichever dates have the Friday.
  claim if offset != 0 and meaning is :date(_, _, some(weekday)) | :bare_date(_, _, some(weekday)) {
    every date: Date {
      result.readings.has(:day(date))
        == (date.plus_days(-offset) is some(end)
          and end.weekday() == weekday.number()
          and resolve(meaning, published).readings.has(:day(end)))
    }
  }

  claim result.flaws == resolve(meaning, published).flaws

  named = resolve(meaning, published)
  if offset == 0 { return named }
  Dating { readings: count_on(named.readings, weekday_in(meaning), offset), flaws: named.flaws }
}

// Counts from each of `ends` that has this weekday. A vague one stays as it is.
fn count_on(ends: [When], weekday: Weekday?, offset: Offset) -> List<When> {
  claim every when: When {
    result.has(when)
      == if when is :day(date) {
        date.plus_days(-offset) is some(end)
          and weekday?.number() == end.weekday()
          and ends.has(:day(end))
      } else {
        ends.has(when)
      }
  }

  ends.filter_map(when => match when {
    :day(end) if weekday?.number() == end.weekday() => :day(try end.plus_days(offset))
    :day(_) => none
    else => when
  })
}

fn weekday_in(meaning: Meaning) -> Weekday? {
  match meaning {
    :weekday(weekday, _) | :weekday_of_week(weekday, _) | :weekday_week(weekday, _, _) => weekday
    :days_away_on(_, weekday) => weekday
    :date(_, _, weekday) | :bare_date(_, _, weekday) | :date_after_year(_, _, weekday, _) => weekday
    :days_away(_) | :week(_) | :weekend(_) | :year(_) | :month(_) | :no_readings => none
  }
}

// "In 1851, on March 4" has the dates of "March 4, 1851" and those of "March 4", and no other.
pub proof fn year_before_gives_both(
  day: Day,
  month: Month,
  weekday: Weekday?,
  year: YearName,
  published: Date,
) {
  claim if resolve(:date_after_year(day, month, weekday, year), published) returns both {
    if resolve(:date(day, :of_year(month, year), weekday), published) returns given {
      if resolve(:date(day, :named(month, :unsaid), weekday), published) returns usual {
        every when: When {
          both.readings.has(when) == (given.readings.has(when) or usual.readings.has(when))
        }
      }
    }
  }
}

// A paper that prints "Jan. 14" for a day within three months has it filed there and nowhere else,
// unless other words bear on it.
pub proof fn nearby_date_is_kept(date: Date, published: Date) {
  require -3 <= published.year_month().months_until(date.year_month()) <= 3

  claim if resolve(:date(date.day, :named(date.month, :unsaid), none), published) returns dating {
    dating.flaws.is_empty()
      and every when: When { dating.readings.has(when) == (when == :day(date)) }
  }
}

// After words of the past it's still filed there. If it's over 31 days ahead, it's on the same date
// a year earlier too, and it has no other.
pub proof fn nearby_date_may_be_past(date: Date, published: Date) {
  require -3 <= published.year_month().months_until(date.year_month()) <= 3

  claim if resolve(
    :date(date.day, :named(date.month, :maybe_past), none),
    published,
  ) returns dating {
    every when: When {
      dating.readings.has(when)
        == (when is :day(found)
          and (found.month, found.day) == (date.month, date.day)
          and (found.year == date.year
            or (found.year == date.year - 1 and days_between(published, date) > 31)))
    }
  }
}

// A month or a date that's given a year is never counted from the publication day.
pub proof fn given_year_ignores_publication(meaning: Meaning, one: Date, another: Date) {
  claim if meaning is :month(:of_year(_, year)) | :date(_, :of_year(_, year), _)
      and year is not :away(_) {
    if resolve(meaning, one) returns first {
      if resolve(meaning, another) returns second { first == second }
    }
  }
}

fn days_from(published: Date, offsets: [Int]) -> List<When> {
  claim every when: When {
    result.has(when) == (when is :day(date) and offsets.has(days_between(published, date)))
  }

  claim if offsets is [only] and published.plus_days(only) is some(date) { result == [:day(date)] }

  var days = List<When>()
  for offset in offsets {
    if published.plus_days(offset) is some(date) { days.push(:day(date)) }
  }

  days
}

fn weekday_dates(published: Date, weekday: Weekday, which: Which) -> List<When> {
  claim every when: When {
    result.has(when)
      == (when is :day(date)
        and date.weekday() == weekday.number()
        and is_plausible(which, published.weekday(), days_between(published, date)))
  }

  days_from(published, weekday_offsets(published.weekday(), weekday.number(), which))
}

// Returns how many days from publication a named weekday may be, in rising order.
fn weekday_offsets(printed_on: Int, named: Int, which: Which) -> List<Int> {
  require 1 <= printed_on <= 7 and 1 <= named <= 7

  claim every gap in result {
    (printed_on + gap + 14 - named) % 7 == 0 and is_plausible(which, printed_on, gap)
  }

  claim every gap in -13..14 {
    if (printed_on + gap + 14 - named) % 7 == 0 and is_plausible(which, printed_on, gap) {
      result.has(gap)
    }
  }

  // Negative if the named day has already gone by in the paper's own week.
  in_week = named - printed_on
  before = if in_week < 0 { in_week } else { in_week - 7 }
  after = if in_week > 0 { in_week } else { in_week + 7 }

  match which {
    // Many writers skip a day that's in the same week, or that they'd call yesterday or tomorrow.
    :last => if in_week < 0 or before == -1 { [before - 7, before] } else { [before] }
    :next => if in_week > 0 or after == 1 { [after, after + 7] } else { [after] }
    :this => if in_week < 0 { [before, after] } else { [in_week] }
    :past => [before]
    :coming => [after]
    :by_now => if in_week == 0 { [before, 0] } else { [before] }
    :from_now => if in_week == 0 { [0, after] } else { [after] }
    :unsaid | :maybe_past => if in_week == 0 { [before, 0, after] } else { [before, after] }
  }
}
