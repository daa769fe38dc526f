// Which days a span of dates has. These are only for the claims, and share nothing with the code
// that fills the days in.
part of spans

pub spec fn is_misprint(dating: Dating) -> Bool {
  dating.flaws.has(:no_such_day) or dating.flaws.has(:wrong_weekday)
}

// Whether a span that begins on `start` ends on `end`, and is short enough to be listed in full.
pub spec fn is_span(
  start: Date,
  end: Date,
  first: Meaning,
  last: Meaning,
  closing: Dating,
) -> Bool {
  opaque

  0 < days_between(start, end) < 31 and match last {
    // "Jan. 30 to the 2nd"
    :bare_date(day, _, weekday) => end.day == day
      and start.year_month().months_until(end.year_month()) == if day > start.day { 0 } else { 1 }
      and dating.fits(weekday, end)

    // "Jan. 30 to Feb. 2", "last March 3 to 10"
    :date(day, :named(month, which), weekday)
      if which is :unsaid | :maybe_past | :by_now | :from_now
        or (first is :date(_, name, _) and name == :named(month, which)) =>
          end.day == day and end.month == month and dating.fits(weekday, end)
    :date_after_year(day, month, weekday, _) =>
      end.day == day and end.month == month and dating.fits(weekday, end)

    // "Feb. 27 to March 1, 1924", "the 30th ult. to the 2nd inst."
    else => closing.flaws.is_empty()
      and closing.readings.first_where(
        when => when is :day(date) and 0 < days_between(start, date) < 31
      ) == :day(end)
  }
}

spec fn are_all_spans(starts: [When], first: Meaning, last: Meaning, closing: Dating) -> Bool {
  starts.size > 0 and every when in starts {
    when is :day(start) and any end: Date { is_span(start, end, first, last, closing) }
  }
}

pub spec fn is_in_span(
  date: Date,
  starts: [When],
  first: Meaning,
  last: Meaning,
  closing: Dating,
) -> Bool {
  any start: Date {
    any end: Date {
      starts.has(:day(start))
        and is_span(start, end, first, last, closing)
        and 0 <= days_between(start, date) <= days_between(start, end)
    }
  }
}
