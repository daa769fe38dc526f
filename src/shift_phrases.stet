// Phrases that count a length of time: "three days ago", "a week from Friday".
part of phrases

const hedges: [Str] = ["about", "some", "nearly", "almost", "around", "over", "than", "or", "to"]

// After one of these, "a week" means each week.
const rate_words: [Str] = [
  "dollar", "dollars", "cents", "once", "twice", "times", "hours", "days", "nights",
]

// Reads a number in figures or in words, such as "a", "twenty-five" or "one hundred and ten".
fn Reader.count(edit self) -> i16? {
  var count: Int = if @accept("a") { 1 } else { try @simple_count() }
  if count < 100 and @accept("hundred") {
    count *= 100
    count += @attempt((edit r) => {
      _ = r.accept("and")
      r.simple_count().map(rest => Int(rest))
    }) else 0
  }

  i16.of(count)
}

// Reads any number in figures, or one below a hundred in words.
fn Reader.simple_count(edit self) -> i16? {
  match try @next_kind() {
    :number(number) => i16.of(number)
    :number_word(tens) if tens >= 20 => {
      ones = @attempt((edit r) => {
        _ = r.accept("-")
        if r.next_kind() is :number_word(number) and number < 10 { number } else { none }
      })

      i16.of(tens + (ones else 0))
    }
    :number_word(number) => i16.of(number)
    else => none
  }
}

fn Reader.unit(edit self) -> Unit? {
  :unit(unit) = try @next_kind() else return none
  unit
}

// Reads "ten days", and returns it as a shift forward.
fn Reader.length(edit self) -> Shift? {
  count = try @count()
  unit = try @unit()
  if count == 0 or @follows(["half"]) { return none }
  Shift { count, unit, is_rough: @follows(hedges) }
}

fn Reader.shifted_phrase(edit self) -> (List<Term>, Shift)? {
  shift = try @length()
  unit = shift.unit
  if @accept("ago") {
    anchor = @attempt((edit r) => r.anchor(unit, :by_now, is_optional: true))
    return (anchor else terms_of([present(unit)]), Shift { ..shift, count: -shift.count })
  }

  // "For a week from Monday" and "$5 a week from Monday" begin on Monday.
  if @follows(["for"]) or @is_rate() { return none }
  if @accept("hence") or @accept_all(["from", "now"]) { return (terms_of([present(unit)]), shift) }

  // "A week next Tuesday" needs no "from".
  is_at_next_weekday = @is_at(["next"]) and @tokens.get(@at + 1)?.kind is :weekday(_)
  if not (@accept("from") or (unit is :week | :fortnight and is_at_next_weekday)) { return none }
  has_from = @is_after(["from"])
  terms = try @anchor(unit, :from_now, is_optional: false)

  // "A week from Jan. 10 to 17" only says how long the span is.
  if has_from and @begins_span(terms) { none } else { (terms, shift) }
}

fn Reader.is_rate(self) -> Bool {
  is_price = @tokens[..@first] is [.., sign, _] and sign.text == "$"
  @tokens[@first].text == "a" and (is_price or @follows(rate_words))
}

// What a shift counts from if the phrase doesn't say. It's as vague as the unit.
table present(unit: Unit) -> Meaning {
  :day                => :days_away(0)
  :week or :fortnight => :week(0)
  :month              => :month(:away(0))
  :year               => :year(:away(0))
}

// Reads what a shift counts from.
fn Reader.anchor(edit self, unit: Unit, side: Which, is_optional: Bool) -> List<Term>? {
  if unit is :day and is_optional { return none }
  _ = @accept_any(["on", "in"])
  @first = @at
  as_anchor(try @plain_phrase(), unit, side, is_optional)
}

// An anchor has to be finer than the unit, because in "two days ago on Tuesday" or "ten years ago
// in 1917" it only says the same thing again.
fn as_anchor(terms: [Term], unit: Unit, side: Which, is_optional: Bool) -> List<Term>? {
  is_finer = match (try terms.first()).meaning {
    :days_away(_) | :days_away_on(_, _) | :weekday(_, _) | :weekend(_) => true
    :weekday_week(_, _, _) => true
    :week(_) => unit.months > 0
    :month(:away(_) | :named(_, _)) => unit is :year
    :date(_, :away(_) | :named(_, _), none) => unit is :year or not is_optional
    else => false
  }

  if not is_finer { return none }

  // "A week from Friday" is counted from the coming one, but a date may have gone by.
  if unit.months > 0 or terms[0].is_date() { return terms }
  terms.map(term => Term { ..term, meaning: with_tense(term.meaning, side) })
}

// Reads the end of "March 4, fifty years ago" or "Tuesday a week ago", and returns the same as for
// "fifty years ago on March 4". The reader has just read `terms`.
fn Reader.shift_after(edit self, terms: [Term]) -> (List<Term>, Shift)? {
  shift = try (@attempt((edit r) => r.trailing_shift()) else @shared_shift(terms))

  // A date's weekday is that of the year that's reached, so it can't choose among the paper's.
  dates = terms.map(term => match term.meaning {
    :date(day, month, _) => Term { ..term, meaning: :date(day, month, none) }
    else => term
  })

  (try as_anchor(dates, shift.unit, :by_now, is_optional: true), shift)
}

fn Reader.trailing_shift(edit self) -> Shift? {
  has_comma = @accept(",")
  is_rough = @accept_any(["about", "some", "nearly", "almost", "around"])
  count = try @count()
  unit = try @unit()
  if count == 0 or unit is :day or not @accept("ago") { return none }

  // Not in "He died Jan. 3, ten years ago he was mayor".
  if has_comma and @tokens.get(@at) is some(next) and next.kind is not :mark { return none }

  // "Fifty years ago today" has a day of its own to count from.
  var ahead = copy self
  if ahead.anchor(unit, :by_now, is_optional: true) is not none { return none }
  Shift { count: -count, unit, is_rough }
}

// In "Jan. 30 to Feb. 2, a year ago", the shift is the first date's too. This only looks ahead, and
// leaves the later dates to be read on their own.
fn Reader.shared_shift(self, terms: [Term]) -> Shift? {
  if terms.last()?.meaning is not :date(_, _, _) | :month(_) { return none }
  var ahead = copy self
  for _ in 1..most_days_in_year {
    if ahead.is_at_new_clause() or not ahead.accept_link() { return none }
    _ = try ahead.listed_date()
    if ahead.attempt((edit r) => r.trailing_shift()) is some(shift) { return shift }
  }

  none
}

// Whether the number that was just read is that of "3 years ago".
fn Reader.is_inside_shift(self) -> Bool {
  var ahead = copy self
  @previous_kind() is :number(_) and ahead.unit() is not none and ahead.accept("ago")
}
