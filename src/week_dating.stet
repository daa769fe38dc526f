// Weeks and weekends. Some writers begin the week on Monday and some on Sunday, so where that makes
// a difference, both readings are kept.
part of dating

fn weeks_away(published: Date, weeks: i16) -> List<When> {
  claim every when: When {
    result.has(when)
      == (when is :week(date) and date.weekday() == 1 and is_in_week(date, weeks, published))
  }

  monday = 7 * Int(weeks) + 1 - published.weekday()
  offsets: List<Int> = if published.weekday() == 7 { [monday, monday + 7] } else { [monday] }
  offsets.filter_map(days => published.plus_days(days)).map(date => :week(date))
}

fn days_in_week(published: Date, weekday: Weekday, weeks: i16) -> List<When> {
  from_monday = 7 * Int(weeks) + weekday.number() - published.weekday()
  from_sunday = 7 * Int(weeks) + weekday.number() % 7 - published.weekday() % 7
  if from_monday == from_sunday { return days_from(published, [from_monday]) }
  days_from(published, [min(from_monday, from_sunday), max(from_monday, from_sunday)])
}

fn days_a_week_further(
  published: Date,
  weekday: Weekday,
  which: Which,
  tense: Which,
) -> List<When> {
  claim every when: When {
    result.has(when)
      == (when is :day(date)
        and date.weekday() == weekday.number()
        and is_week_further(which, tense, published.weekday(), days_between(published, date)))
  }

  near = weekday_offsets(published.weekday(), weekday.number(), which)
  behind = near.filter(days => days < 0 or (days == 0 and tense is not :from_now))
  ahead = near.filter(days => days > 0 or (days == 0 and tense is not :by_now))
  days_from(published, behind.map(days => days - 7) + ahead.map(days => days + 7))
}

// Something that happened over a weekend may have been on its Saturday or its Sunday.
fn weekend_days(published: Date, which: Which) -> List<When> {
  claim every when: When {
    result.has(when) == (when is :day(date) and is_in_weekend(date, which, published))
  }

  // A Sunday paper's "last weekend" isn't the one that's still going on.
  if published.weekday() == 7 and which is :last | :past { return days_from(published, [-8, -7]) }

  saturdays = weekday_offsets(published.weekday(), Weekday.saturday.number(), which)
  days_from(published, saturdays.flat_map(days => [days, days + 1]))
}
