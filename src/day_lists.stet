// Several days of one month: "Jan. 10, 17 and 24", "the 3rd to 5th of March".
part of phrases

// A day's number. If it's joined, a span runs on to it from the day before.
data ListedDay { day: Day, weekday: Weekday? = none, is_joined: Bool = false }

// Reads one day or several, as in "3 and 4" or "3rd to 5th". `is_day` is asked, just after each
// further number, whether that can be a day. After a list of weekdays, `expected` has those with no
// date yet, and their days need less evidence.
fn Reader.day_numbers(
  edit self,
  expected: [Weekday],
  is_day: fn(Reader) -> Bool,
) -> List<ListedDay>? {
  var days: List<ListedDay> = [ListedDay { day: try @day_number() }]
  loop {
    previous = days[days.size - 1].day
    is_expected = days.size < expected.size
    if is_expected {
      gap = expected[days.size - 1].days_until(expected[days.size])
      if @attempt((edit r) => r.expected_day(previous, gap, is_day)) is some(day) {
        days.push(ListedDay { day })
        continue
      }
    }

    if @attempt((edit r) => r.rest_of_list(previous, is_day)) is some(rest) {
      days.append(rest)
      continue
    }

    is_expected_range = is_expected and @is_at(range_words)
    more = @attempt((edit r) => {
      further = r.attempt((edit s) => s.further_days(previous)) else [try r.closing_day(previous)]
      if is_expected_range or is_day(r) { further } else { none }
    }) else return days

    days.append(more)
  }
}

// `gap` is how far the day's weekday is from the previous day's.
fn Reader.expected_day(edit self, previous: Day, gap: Int, is_day: fn(Reader) -> Bool) -> Day? {
  has_comma = @accept(",")
  has_word = @accept_any(["and", "or"])
  _ = @accept("the")
  day = try @day_number()
  is_likely = (day - previous) % 7 == gap % 7 or is_day(self) or @is_at(["and", "or"])

  // Not the 25 in "Monday to Friday, Jan. 14, and 25 cents is the price".
  is_listed = (has_word and day - previous <= 7) or ((has_word or has_comma) and is_likely)
  if is_listed and day > previous { day } else { none }
}

// Reads on to the end of a list, as in ", 17, 24 and 31" or "and the 17th".
fn Reader.rest_of_list(edit self, previous: Day, is_day: fn(Reader) -> Bool) -> List<ListedDay>? {
  kind = @previous_kind()
  var rest = List<ListedDay>(), latest = previous
  while @attempt((edit r) => if r.accept(",") { r.day_after(latest, kind) } else { none })
      is some(day) {
    rest.push(ListedDay { day })
    latest = day
  }

  last = @attempt((edit r) => {
    if r.is_at_new_clause() { return none }
    _ = r.accept(",")
    if not r.accept_any(["and", "or"]) { return none }
    day = try r.day_after(latest, kind)
    if is_day(r) { day } else { none }
  })

  if last is some(day) { return rest + [ListedDay { day }] }

  // One comma is weak evidence, since "March 3, 12 in all" has one too.
  is_list = rest.size > 1 or (rest.size == 1 and @is_before_month())
  if is_list and is_day(self) { rest } else { none }
}

// A day with "the" has to be written as the first one is. "Jan. 1 and the second" has no list.
fn Reader.day_after(edit self, previous: Day, first: Kind) -> Day? {
  has_the = @accept("the")
  day = try @day_number()
  is_alike =
    (first, @previous_kind()) is (:ordinal(_), :ordinal(_)) | (:ordinal_word(_), :ordinal_word(_))
  if day > previous and (is_alike or not has_the) { day } else { none }
}

// Whether a list goes on into another month, as "Jan. 23, 28 and Feb. 1" does after the 28.
fn Reader.is_before_month(self) -> Bool {
  var ahead = copy self
  has_month = ahead.accept("of") and ahead.month_word() is not none
  if ahead.is_at(range_words) or not ahead.accept_link() { return false }
  ahead.listed_day() is some(next) and (has_month or next.month is not none)
}

fn Reader.further_days(edit self, previous: Day) -> List<ListedDay>? {
  is_range = @accept_any(range_words)
  if not (is_range or @accept(",")) { return none }
  day = try @day_number()

  // After a comma alone, only the very next day is likely to be one.
  if day <= previous or (not is_range and day != previous + 1) { return none }
  if not is_range { return [ListedDay { day }] }
  List.filled_by(day - previous, at => ListedDay { day: previous + 1 + at, is_joined: true })
}
