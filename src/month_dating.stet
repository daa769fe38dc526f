// Years, months, and days that are known by their number in a month.
part of dating

// With no year given, a month that's further off than this isn't plausible. So one within three
// months of publication is certain.
const farthest_months = 8

// After words of the past, it's only certain if it begins within this many days.
const surest_days_ahead = 31

// "Last March" may skip a March that's in the same year and at most this many months ago.
const skippable_months = 3

// Every day from 1 to 31 comes round within this many days.
const longest_wait = 62

fn year_named(name: YearName, published: Date) -> Year? {
  match name {
    :away(years) => Year.of(published.year + years)
    :numbered(year) => year
    :unknown => none
  }
}

// `day` is the day that's named with the month, if there is one.
fn months_named(name: MonthName, published: Date, day: Day?) -> List<YearMonth> {
  claim every month: YearMonth {
    result.has(month) == is_month_named(month, name, day, published)
  }

  match name {
    :away(months) => if month_from(published, months) is some(month) { [month] } else { [] }
    :named(month, which) => month_offsets(published, month, day, which)
      .filter_map(months => month_from(published, months))
    :of_year(month, year_name) => if year_named(year_name, published) is some(year) {
      [YearMonth { year, month }]
    } else {
      []
    }
  }
}

fn month_from(published: Date, months: Int) -> YearMonth? {
  (try published.plus_months(months)).year_month()
}

// Returns how many months from publication a named month may be, in rising order.
fn month_offsets(published: Date, month: Month, day: Day?, which: Which) -> List<Int> {
  claim every gap: Int {
    result.has(gap)
      == ((published.month + gap - month) % 12 == 0
        and is_plausible_month(which, gap, day, published))
  }

  // The offset of this month in the paper's own year, and which side of publication that's on.
  in_year = month - published.month
  side = if in_year == 0 and day is some(number) { number - published.day } else { in_year }
  before = if side < 0 { in_year } else { in_year - 12 }
  after = if side > 0 { in_year } else { in_year + 12 }
  is_skippable = side != 0 and in_year.abs() <= skippable_months

  match which {
    :last => if side < 0 and is_skippable { [before - 12, before] } else { [before] }
    :next => if side > 0 and is_skippable { [after, after + 12] } else { [after] }
    :past => [before]
    :coming => [after]
    _ if side == 0 => [0]
    :by_now => [before]
    :from_now => [after]
    :this => [before, after].filter(months => months.abs() <= farthest_months or months == in_year)
    :maybe_past if after <= farthest_months and begins_late(published, after, day) => [
      before,
      after,
    ]
    :unsaid | :maybe_past => [before, after].filter(months => months.abs() <= farthest_months)
  }
}

fn begins_late(published: Date, months: Int, day: Day?) -> Bool {
  month = month_from(published, months) else return false
  Date.of(month.year, month.month, day else 1) is some(first)
    and days_between(published, first) > surest_days_ahead
}

// Dates the same day and month, each of `counts` years from where they'd be by themselves.
pub fn in_other_years(day: Day, name: MonthName, counts: [i32], published: Date) -> Dating {
  claim every date: Date {
    result.readings.has(:day(date))
      == any count in counts { is_in_other_year(date, day, name, count, published) }
  }

  var months = List<YearMonth>()
  for done, count in counts {
    invariant every month: YearMonth {
      months.has(month) == any earlier in counts[..done] {
        Year.of(month.year - earlier) is some(year)
          and is_month_named(YearMonth { year, month: month.month }, name, day, published)
      }
    }

    add_moved(edit months, months_named(name, published, day), count)
  }

  day_in_months(day, months, none)
}

fn add_moved(edit months: List<YearMonth>, from: [YearMonth], years: i32) {
  claim every month: YearMonth {
    months.has(month)
      == ((old months).has(month)
        or (Year.of(month.year - years) is some(year)
          and from.has(YearMonth { year, month: month.month })))
  }

  for month in from {
    if Year.of(month.year + years) is some(year) { months.push_unique(YearMonth { ..month, year }) }
  }
}

// A day that none of the months has is never moved to one that exists. Only the month is kept.
fn day_in_months(day: Day, months: [YearMonth], weekday: Weekday?) -> Dating {
  claim if every month in months { Date.of(month.year, month.month, day) is none } {
    result.flaws == [:no_such_day] and every when: When {
      result.readings.has(when) == (when is :month(month) and months.has(month))
    }
  }

  dates = dates_in(months, day)
  if not dates.is_empty() { return check_weekday(dates, weekday) }
  Dating { readings: months.map(month => :month(month)), flaws: [:no_such_day] }
}

fn dates_in(months: [YearMonth], day: Day) -> List<Date> {
  claim every date: Date {
    result.has(date) == (date.day == day and months.has(date.year_month()))
  }

  months.filter_map(month => Date.of(month.year, month.month, day))
}

// The words can't tell "In 1851, on March 4, he was born" from "The firm, founded in 1880, on
// January 3 opened a store". So a phrase may be dated both ways, and there's no doubt only if both
// come to the same thing.
pub fn either(given: Dating, usual: Dating, doubt: Flaw) -> Dating {
  claim every when: When {
    result.readings.has(when) == (given.readings.has(when) or usual.readings.has(when))
  }

  claim given == usual or result.is_uncertain()

  if given == usual { return usual }
  flaws = given.flaws + usual.flaws.filter(flaw => not given.flaws.has(flaw))
  Dating {
    readings: given.readings + usual.readings.filter(when => not given.readings.has(when)),
    flaws: if flaws.has(doubt) { flaws } else { flaws + [doubt] },
  }
}

// Returns the nearest days that have this number, skipping any month that's too short.
fn days_numbered(day: Day, published: Date, which: Which) -> List<Date> {
  claim every date: Date {
    result.has(date) == (date.day == day and is_plausible_day(which, date, published))
  }

  steps: List<i8> = match which {
    :last | :past => [-1]
    :next | :coming => [1]
    _ if day == published.day => return [published]
    :by_now => [-1]
    :from_now => [1]
    :this | :unsaid | :maybe_past => [-1, 1]
  }

  steps.filter_map(step => nearest_numbered(day, published, step))
}

fn nearest_numbered(day: Day, published: Date, step: i8) -> Date? {
  require step == -1 or step == 1

  claim every date: Date {
    (result == date)
      == (date.day == day
        and days_between(published, date) * step > 0
        and is_nearest_with_its_number(date, published))
  }

  for days in 1..=longest_wait {
    invariant every passed: Date {
      if 0 < days_between(published, passed) * step < days { passed.day != day }
    }

    date = try published.plus_days(days * step)
    if date.day == day { return date }
  }

  panic("every day of the month comes round within two months")
}

// A weekday that's printed with a date chooses among its readings. If it fits none of them, either
// could be the misprint, so the nearest day of that name is plausible too.
fn check_weekday(dates: [Date], printed: Weekday?) -> Dating {
  claim if printed is none or any date in dates { fits(printed, date) } {
    result.flaws.is_empty() and every when: When {
      result.readings.has(when) == (when is :day(date) and dates.has(date) and fits(printed, date))
    }
  }

  claim if printed is some(weekday) and not any date in dates { fits(printed, date) } {
    result.flaws == [:wrong_weekday] and every when: When {
      result.readings.has(when)
        == (when is :day(date) and any named in dates { is_correction(date, named, weekday) })
    }
  }

  weekday = printed else return Dating { readings: dates.map(date => :day(date)) }
  agreeing = dates.filter(date => date.weekday() == weekday.number())
  if not agreeing.is_empty() { return Dating { readings: agreeing.map(date => :day(date)) } }

  readings = dates.flat_map(date => {
    shift = (weekday.number() - date.weekday() + 3).floor_mod(7) - 3
    days_from(date, [min(shift, 0), max(shift, 0)])
  })

  Dating { readings, flaws: [:wrong_weekday] }
}
