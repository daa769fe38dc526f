// Several weekdays in a row: "Monday, Tuesday and Wednesday", "Monday to Friday of last week".
part of phrases

const plural_times: [Str] = ["mornings", "forenoons", "noons", "afternoons", "evenings", "nights"]

// A weekday, and how many days lead up to it. "Monday to Wednesday" has two before its Wednesday.
data Span { last: Weekday, days_before: DaysBefore = 0 }

// Reads "Friday", or a list of weekdays that ends with "and" or "or".
fn Reader.weekdays(edit self) -> List<Weekday>? { @list_of((edit r) => r.weekday_and_time()) }

// Reads "Tuesday of last week", or the same with a list or a span in place of "Tuesday".
fn Reader.weekdays_of_week(edit self) -> List<Meaning>? {
  spans = try @loose_list_of((edit r) => r.span())
  weeks = try @week_after_weekday()
  var days = List<Meaning>()
  for span in spans {
    for count in reverse 1..=span.days_before {
      days.push(:before_weekday(count, span.last, weeks))
    }

    days.push(:weekday_of_week(span.last, weeks))
  }

  days
}

fn Reader.span(edit self) -> Span? {
  first = try @weekday_and_time()
  last = @attempt((edit r) => {
    if r.accept_any(range_words) { r.weekday_and_time() } else { none }
  }) else return Span { last: first }

  _ = @accept_any(plural_times)
  Span { last, days_before: first.days_until(last) }
}

fn Reader.weekday_and_time(edit self) -> Weekday? {
  weekday = try @weekday()
  _ = @accept_any(times_of_day)
  weekday
}

fn Reader.list_of<T: Owned>(edit self, item: fn(edit Reader) -> T?) -> List<T>? {
  is_unending = @is_after_listed_weekday()
  var items: List<T> = [try item(edit self)]
  if is_unending { return items }
  while @attempt((edit r) => r.further_items(item)) is some(more) { items.append(more) }
  items
}

// The same, or else a list with only commas. That's only a list if a week or dates follow it.
fn Reader.loose_list_of<T: Owned>(edit self, item: fn(edit Reader) -> T?) -> List<T>? {
  is_unending = @is_after_listed_weekday()
  var items = try @list_of(item)
  if is_unending or items.size > 1 { return items }
  while @attempt((edit r) => if r.accept(",") { item(edit r) } else { none }) is some(more) {
    items.push(more)
    _ = @accept_any(plural_times)
  }

  items
}

// Reads on as far as the item after the next "and" or "or".
fn Reader.further_items<T: Owned>(edit self, item: fn(edit Reader) -> T?) -> List<T>? {
  var more = List<T>()
  _ = @accept_any(plural_times)
  loop {
    has_comma = @accept(",")
    has_and = @accept("and")
    is_last = has_and or @accept("or")
    if not (has_comma or is_last) { return none }
    more.push(try item(edit self))
    _ = @accept_any(plural_times)

    // "He died Monday, and Friday the funeral will be held" has two clauses, and no list.
    if has_comma and has_and and more.size == 1 and not @ends_sentence() { return none }
    if is_last { return more }
  }
}

// Whether the sentence has nothing more to say, except perhaps which week.
fn Reader.ends_sentence(self) -> Bool {
  var ahead = copy self
  _ = ahead.attempt((edit r) => r.week_after_weekday())
  ahead.at == @tokens.size or ahead.is_at([".", "\n"])
}

// If a weekday and a comma come just before, the search for an "and" has already failed from there.
// Searching again from each weekday of a long timetable would take quadratic time.
fn Reader.is_after_listed_weekday(self) -> Bool {
  @is_after([","]) and ends_with_weekday(@tokens[..@at - 1])
}

fn ends_with_weekday(before: [Token]) -> Bool {
  match before {
    [.., day] if day.kind is :weekday(_) => true
    [.., day, part] if day.kind is :weekday(_) =>
      times_of_day.has(part.text) or plural_times.has(part.text)
    else => false
  }
}

// Reads the dates after a list of weekdays, and pairs them in order. They may run on into another
// month, as in "Dec. 30, 31 and Jan. 1".
fn Reader.paired_dates(edit self, weekdays: [Weekday], which: Which) -> List<Meaning>? {
  has_bracket = @accept("(")
  is_loose = has_bracket or @accept_any(["on", ":", "-", "–", "—"])
  var dates = List<(Day, MonthName?)>()
  while dates.size < weekdays.size {
    (days, month) = @attempt((edit r) => {
      if not dates.is_empty() and not r.accept_link() { return none }
      r.days_in_one_month(expected: weekdays[dates.size..])
    }) else break

    for listed in days { dates.push((listed.day, month)) }
  }

  // In "Monday and Tuesday, the first at the hall", the number is no date. So it takes a full set
  // of dates to make up for a missing month, or a loose link to the list.
  last = try dates.last()
  if dates.size < weekdays.size and (is_loose or last.1 is none) { return none }
  if has_bracket { _ = @accept(")") }
  if last.1 is none and @is_at_distant_year() { return [] }

  // A weekday that's left over goes with the last date, and so is looked for near that.
  List.filled_by(max(dates.size, weekdays.size), at => match dates.get(at) else last {
    (day, some(month)) => :date(day, month, weekdays.get(at))
    (day, none) => :bare_date(day, which, weekdays.get(at))
  })
}

// Reads what joins two dates.
fn Reader.accept_link(edit self) -> Bool {
  has_comma = @accept(",")
  @accept_any(["and", "or"]) or @accept_any(range_words) or has_comma
}

// The month is none if it isn't named, as in "the 14th and 15th".
fn Reader.days_in_one_month(edit self, expected: [Weekday]) -> (List<ListedDay>, MonthName?)? {
  named = @attempt((edit r) => r.month_then_day(:unsaid, expected))
    else @attempt((edit r) => r.day_then_month(expected))
  if named is some((days, month)) { return (days, month) }

  _ = @accept("the")
  days = try @day_numbers(expected, _ => true)
  if @previous_kind() is :number(_) { return none }
  if @accept_all(["of", "the", "month"]) or @is_end_of_date() { (days, none) } else { none }
}
