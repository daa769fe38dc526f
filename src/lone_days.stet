// A day with no month: "on the 20th", "Friday the 21st", "Friday, 21st".
part of phrases

// Besides `other_times`, these may say which month, as in "of the said month".
const words_before_other_months: [Str] = ["that", "said", "each", "every", "past", "coming"]

fn Reader.day_alone(edit self, which: Which, weekday: Weekday?) -> List<Term>? {
  // "Jan. 30 to the 2nd" ends in February. But a move may be to an earlier day of the same month.
  closes_span = @lead is :span(start) and not start.is_move
  is_led = closes_span or @lead is :list(_)
  is_introduced = is_led or weekday is not none or @follows(["on", "until", "till", "since"])
  needs_the = not is_led and not (weekday is not none and @is_after([","]))
  may_have_of = weekday is not none and not @is_after(["on"])
  has_the = @accept("the")
  if needs_the and not has_the { return none }
  if is_introduced and @accept_distant_days() { return [] }
  if @is_at_counts() { return none }

  day = try @day_number()
  if @previous_kind() is :number(_) { return none }
  if @is_after_small_ordinal() and not (has_the or is_led) { return none }
  is_date = @accept_all(["of", "the", "month"])
    or (is_introduced and @is_day_with_no_month(may_have_of))
    or @spans_to_day_of_the_month()
  if not is_date { return none }
  if @is_at_distant_time() { [] } else { terms_of([:bare_date(day, which, weekday)]) }
}

// "From the 10th to the 14th of the month"
fn Reader.spans_to_day_of_the_month(self) -> Bool {
  ahead = @past_span() else return false
  @tokens[..ahead.at] is [.., the, month] and the.text == "the" and month.text == "month"
}

// Reads the days in "the 4th in 1851" or "the 21st and Saturday the 22nd of that month".
fn Reader.accept_distant_days(edit self) -> Bool {
  var ahead = copy self
  for _ in 0..most_days_in_year {
    if ahead.numeral() is none | :figures { return false }
    if ahead.is_at_distant_time() {
      @at = ahead.at
      return true
    }

    if ahead.is_at_new_clause() or not ahead.accept_link() { return false }
    if ahead.weekday_and_time() is not none { ahead.pass_to_date() }
    _ = ahead.accept("the")
  }

  false
}

// "On the 4th in 1851" has no month, and isn't in the paper's own. But the number in "on the 4th,
// 1200 sheep were sold" isn't a year.
fn Reader.is_at_distant_time(self) -> Bool {
  var ahead = copy self
  year = ahead.trailing_year() else return @is_at_other_month()
  year is :unknown
    or (year is :numbered(_) and @is_at_in())
    or (@is_at(["of"]) and not ahead.is_at_possessive())
}

// "Of that month", "of the following March", "of that week"
fn Reader.is_at_other_month(self) -> Bool {
  var ahead = copy self
  if ahead.accept("in") {
    return ahead.accept_other("month") and not ahead.is_at_possessive()
  }

  if not ahead.accept("of") { return false }
  if ahead.accept_all(["the", "month"]) { return ahead.is_at(["following", "preceding"]) }
  _ = ahead.accept("the") or ahead.accept_all(["that", "same"])
  is_other = ahead.is_after(["same"])
    or ahead.accept_any(other_times)
    or ahead.accept_any(words_before_other_months)
  is_week = not ahead.is_after(["next", "past", "coming"]) and ahead.accept("week")
  is_other
    and (is_week or ahead.accept("month") or ahead.month_word() is not none)
    and not ahead.is_at_possessive()
}
