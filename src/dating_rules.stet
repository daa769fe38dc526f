// Which dates each kind of phrase can mean. These are only for the claims, and share nothing with
// the code that works the dates out.
part of dating

spec fn is_within_reach(which: Which, gap: Int) -> Bool {
  match which {
    :last => -13 <= gap <= -1
    :next => 1 <= gap <= 13
    :past => -7 <= gap <= -1
    :coming => 1 <= gap <= 7
    :by_now => -7 <= gap <= 0
    :from_now => 0 <= gap <= 7
    :this | :unsaid | :maybe_past => -7 <= gap <= 7
  }
}

// The nearest day on the writer's side is plausible. For "last" and "next", so is the one in the
// calendar week before or after the paper's, and the one a week beyond yesterday or tomorrow.
spec fn is_plausible(which: Which, printed_on: Int, gap: Int) -> Bool {
  // No day is plausible that's far off, or on the other side from the one that the writer said.
  claim if result and 1 <= printed_on <= 7 { is_within_reach(which, gap) }

  match which {
    :last => -8 <= gap <= -1 or -6 <= printed_on + gap <= 0
    :next => 1 <= gap <= 8 or 8 <= printed_on + gap <= 14
    :past => -7 <= gap <= -1
    :coming => 1 <= gap <= 7
    :by_now => -7 <= gap <= 0
    :from_now => 0 <= gap <= 7
    :this => 0 <= gap < 7 or 1 <= printed_on + gap <= 7
    :unsaid | :maybe_past => -7 <= gap <= 7
  }
}

// A week either way from the paper's own day is plausible, unless the verb says which way.
spec fn is_week_further(which: Which, tense: Which, printed_on: Int, gap: Int) -> Bool {
  (gap <= -7 and is_plausible(which, printed_on, gap + 7) and (gap < -7 or tense is not :from_now))
    or (gap >= 7 and is_plausible(which, printed_on, gap - 7) and (gap > 7 or tense is not :by_now))
}

// A weekend goes by its Saturday, except that "last weekend" is never one that's still going on.
spec fn is_in_weekend(date: Date, which: Which, published: Date) -> Bool {
  saturday = days_between(published, date) - (date.weekday() - 6)
  date.weekday() >= 6
    and if published.weekday() == 7 and which is :last | :past {
      saturday == -8
    } else {
      is_plausible(which, published.weekday(), saturday)
    }
}

// Whether a date is in the week that's `weeks` from the paper's, if weeks run from Monday to Sunday
// or if they run from Sunday to Saturday.
spec fn is_in_week(date: Date, weeks: Int, published: Date) -> Bool {
  gap = days_between(published, date) - 7 * weeks
  1 <= published.weekday() + gap <= 7 or 0 <= published.weekday() % 7 + gap <= 6
}

spec fn is_year_named(year: Int, name: YearName, published: Date) -> Bool {
  match name {
    :away(years) => year - published.year == years
    :numbered(number) => year == number
    :unknown => false
  }
}

// `day` is the day that's named with the month, if there is one.
spec fn is_month_named(month: YearMonth, name: MonthName, day: Day?, published: Date) -> Bool {
  opaque

  gap = (month.year - published.year) * 12 + month.month - published.month
  match name {
    :away(months) => gap == months
    :named(number, which) =>
      month.month == number and is_plausible_month(which, gap, day, published)
    :of_year(number, year) => month.month == number and is_year_named(month.year, year, published)
  }
}

// Whether "March" or "March 4" can mean the one that's `gap` months from publication.
spec fn is_plausible_month(which: Which, gap: Int, day: Day?, published: Date) -> Bool {
  a_year_earlier = side_of(gap - 12, day, published)
  side = side_of(gap, day, published)
  a_year_later = side_of(gap + 12, day, published)

  match which {
    :past => side < 0 <= a_year_later
    :coming => a_year_earlier <= 0 < side
    :by_now => side <= 0 < a_year_later
    :from_now => a_year_earlier < 0 <= side
    :unsaid => -8 <= gap <= 8
    :maybe_past => -8 <= gap <= 8 or (gap + 12 <= 3 and is_well_ahead(gap + 12, day, published))
    :this => -8 <= gap <= 8 or is_this_year(gap, published)

    // These two may skip one that's in the same year and within three months.
    :last =>
      side < 0 and (a_year_later >= 0 or (gap + 12 >= -3 and is_this_year(gap + 12, published)))
    :next =>
      side > 0 and (a_year_earlier <= 0 or (gap - 12 <= 3 and is_this_year(gap - 12, published)))
  }
}

// Whether this day of the month that's `months` from publication, or else its first day, is over 31
// days ahead.
spec fn is_well_ahead(months: Int, day: Day?, published: Date) -> Bool {
  months > 0
    and published.year_month().plus_months(months) is some(month)
    and Date.of(month.year, month.month, day else 1) is some(date)
    and days_between(published, date) > 31
}

// Negative before publication, and positive after it.
spec fn side_of(months: Int, day: Day?, published: Date) -> Int {
  if months == 0 and day is some(number) { number - published.day } else { months }
}

spec fn is_this_year(months: Int, published: Date) -> Bool { 1 <= published.month + months <= 12 }

// Whether the figures in "Friday, Jan. 14" or "the 3rd" can mean this date, whatever its weekday.
spec fn is_date_named(date: Date, meaning: Meaning, published: Date) -> Bool {
  match meaning {
    :date(day, name, _) =>
      date.day == day and is_month_named(date.year_month(), name, day, published)
    :bare_date(day, which, _) => date.day == day and is_plausible_day(which, date, published)
    else => false
  }
}

// Whether a date is `years` from a month that the name can mean, and has that day's number.
pub spec fn is_in_other_year(
  date: Date,
  day: Day,
  name: MonthName,
  years: Int,
  published: Date,
) -> Bool {
  date.day == day
    and Year.of(date.year - years) is some(year)
    and is_month_named(YearMonth { year, month: date.month }, name, day, published)
}

// Whether a day's number, with no month, can mean this date.
spec fn is_plausible_day(which: Which, date: Date, published: Date) -> Bool {
  opaque

  gap = days_between(published, date)
  is_nearest = is_nearest_with_its_number(date, published)
  is_today_first = if date.day == published.day { gap == 0 } else { is_nearest }
  match which {
    :last | :past => gap < 0 and is_nearest
    :next | :coming => gap > 0 and is_nearest
    :by_now => gap <= 0 and is_today_first
    :from_now => gap >= 0 and is_today_first
    :this | :unsaid | :maybe_past => is_today_first
  }
}

spec fn is_nearest_with_its_number(date: Date, published: Date) -> Bool {
  gap = days_between(published, date)
  every other: Date {
    other_gap = days_between(published, other)
    if 0 < other_gap < gap or gap < other_gap < 0 { other.day != date.day }
  }
}

pub spec fn fits(printed: Weekday?, date: Date) -> Bool {
  printed is none or printed?.number() == date.weekday()
}

// A date that has the wrong weekday may be right, or may stand for the nearest day of that name.
spec fn is_correction(date: Date, printed: Date, weekday: Weekday) -> Bool {
  date == printed or (fits(weekday, date) and -3 <= days_between(printed, date) <= 3)
}
