// The dates after a run of weekdays: "Friday and Saturday, Jan. 21 and 22", "Monday to Wednesday,
// Jan. 17 to 19".
part of phrases

// The month is none if it isn't named, as in "the 14th and 15th".
data RunDate { day: Day, month: MonthName?, is_joined: Bool }

fn RunDate.meaning(self, which: Which, weekday: Weekday?) -> Meaning {
  if @month is some(month) { :date(@day, month, weekday) } else { :bare_date(@day, which, weekday) }
}

fn Reader.paired_dates(edit self, run: [Span], which: Which) -> List<Term>? {
  has_bracket = @accept("(")
  is_loose = has_bracket or @is_after(["on"]) or @accept(":") or @accept_any(any_dashes)
  dates = @run_dates(run.flat_map(span => span.weekdays()))
  last = try dates.last()
  is_only_ends =
    run.size > 2 and run.all(span => span.length == 0) and dates.size == 2 and last.is_joined

  // In "Monday and Tuesday, the first at the hall", the number is no date. So it takes a full set
  // of dates to make up for a missing month, or a loose link to the list.
  if dates.size < run.size and not is_only_ends and (is_loose or last.month is none) { return none }
  if dates.size == 1 and is_loose and not @stands_alone() { return none }
  if has_bracket { _ = @accept(")") }
  if last.month is none and @is_at_distant_time() { return [] }
  if is_only_ends { between_ends(run, dates[0], last, which) } else { @pair(run, dates, which) }
}

// Reads up to about one date for each weekday. They may run on into another month, as in "Dec. 30,
// 31 and Jan. 1".
fn Reader.run_dates(edit self, weekdays: [Weekday]) -> List<RunDate> {
  var dates = List<RunDate>()
  while dates.size < weekdays.size {
    (is_range, (days, month)) = @attempt((edit r) => {
      has_range = not dates.is_empty() and r.accept_range()
      if not (dates.is_empty() or has_range or r.accept_link()) { return none }
      (has_range, try r.days_in_one_month(expected: weekdays[dates.size..]))
    }) else break

    for at, listed in days {
      dates.push(RunDate {
        day: listed.day,
        month,
        is_joined: if at == 0 { is_range } else { listed.is_joined },
      })
    }
  }

  dates
}

// Reads what joins two dates.
fn Reader.accept_link(edit self) -> Bool {
  has_comma = @accept(",")
  @accept_any(["and", "or"]) or @accept_any(range_words) or has_comma
}

fn Reader.days_in_one_month(edit self, expected: [Weekday]) -> (List<ListedDay>, MonthName?)? {
  named = @attempt((edit r) => r.month_then_day(:unsaid, expected))
    else @attempt((edit r) => r.day_then_month(expected))
  if named is some((days, month)) { return (days, month) }

  _ = @accept("the")
  if @is_at_counts() { return none }
  days = try @day_numbers(expected, _ => true)
  if @previous_kind() is :number(_) { return none }
  is_date = @is_at_other_month()
    or @accept_all(["of", "the", "month"])
    or @is_day_with_no_month(may_have_of: true)
  if is_date { (days, none) } else { none }
}

// Pairs them in order. A weekday that's left over goes with the last date, and so is looked for
// near that.
fn Reader.pair(self, run: [Span], dates: [RunDate], which: Which) -> List<Term> {
  // In "Monday to Wednesday and Thursday, Jan. 17-20", the span mustn't take the Thursday's date.
  is_one_each = dates.size == run.sum(span => span.length + 1)
  var terms = List<Term>(), left = dates, later_ends = run.sum(span => span.ends())
  for span in run {
    later_ends -= span.ends()
    share = span.share(left, later_ends)
    own = left.first_items(if is_one_each { min(share, span.length + 1) } else { share })
    left = left[own.size..]
    if own is [first, .., last] {
      terms.push(Term { meaning: first.meaning(which, span.first) })
      for date in own[1..own.size - 1] {
        if not date.is_joined {
          terms.push(Term { meaning: date.meaning(which, none), is_joined: true })
        }
      }

      terms.push(Term { meaning: last.meaning(which, span.last), is_joined: true })
    } else {
      date = own.first() else dates[dates.size - 1]
      terms.append(@count_back(span, date.meaning(which, span.last)))
    }
  }

  terms + left.map(date => Term { meaning: date.meaning(which, none), is_joined: date.is_joined })
}

// Returns how many of these dates are this span's, given how many ends the rest of its run has.
fn Span.share(self, dates: [RunDate], later_ends: Int) -> Size {
  if @length == 0 or dates.size < 2 { return 1 }
  joined = dates[1..].find_where(date => not date.is_joined) else dates.size - 1
  if joined > 0 { joined + 1 } else { (dates.size - later_ends).clamp(1, @length + 1) }
}

// In "Thursday, Friday and Saturday, March 31-April 2", the Friday is counted from the Thursday.
fn between_ends(list: [Span], first: RunDate, last: RunDate, which: Which) -> List<Term> {
  beginning = first.meaning(which, list[0].first)
  between = list[1..list.size - 1].map(day => Term {
    meaning: beginning,
    offset: list[0].first.days_until(day.first),
  })

  terms_of([beginning]) + between + terms_of([last.meaning(which, list[list.size - 1].last)])
}
