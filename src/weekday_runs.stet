// Several weekdays in a row: "Monday, Tuesday and Wednesday".
part of phrases

const plural_times: [Str] = ["mornings", "forenoons", "noons", "afternoons", "evenings", "nights"]

// Reads "Friday", or a list of weekdays that ends with "and" or "or".
fn Reader.weekdays(edit self) -> List<Weekday>? {
  is_unending = @is_after_listed_weekday()
  var weekdays: List<Weekday> = [try @weekday_and_time()]
  if is_unending { return weekdays }
  while @attempt((edit r) => r.further_weekdays()) is some(more) { weekdays.append(more) }
  weekdays
}

fn Reader.weekday_and_time(edit self) -> Weekday? {
  weekday = try @weekday()
  _ = @accept_any(times_of_day)
  weekday
}

// Reads on as far as the weekday after the next "and" or "or".
fn Reader.further_weekdays(edit self) -> List<Weekday>? {
  var more = List<Weekday>()
  _ = @accept_any(plural_times)
  loop {
    has_comma = @accept(",")
    has_and = @accept("and")
    is_last = has_and or @accept("or")
    if not (has_comma or is_last) { return none }
    more.push(try @weekday_and_time())
    _ = @accept_any(plural_times)

    // "He died Monday, and Friday the funeral will be held" has two clauses, and no list.
    if has_comma and has_and and more.size == 1 and not @ends_sentence() { return none }
    if is_last { return more }
  }
}

// Whether the sentence has nothing more to say, except perhaps which week.
fn Reader.ends_sentence(self) -> Bool {
  var ahead = copy self
  _ = ahead.attempt((edit r) => r.week_after_weekday())
  ahead.at == @tokens.size or ahead.is_at([".", "\n"])
}

// If a weekday and a comma come just before, the search for an "and" has already failed from there.
// Searching again from each weekday of a long timetable would take quadratic time.
fn Reader.is_after_listed_weekday(self) -> Bool {
  match @tokens[..@at] {
    [.., day, comma] if comma.text == "," and day.kind is :weekday(_) => true
    [.., day, part, comma] if comma.text == "," and day.kind is :weekday(_) =>
      times_of_day.has(part.text) or plural_times.has(part.text)
    else => false
  }
}
