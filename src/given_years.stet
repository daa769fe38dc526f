// The year that goes with a month or a date: ", 1851", "in the year 1851", "of that year".
part of phrases

// These count from some other event, as in "the following year".
const other_times: [Str] = ["same", "following", "next", "previous", "preceding"]

// No list of dates that share a year is longer.
const most_days_in_year = 366

fn Reader.trailing_year(edit self) -> YearName? {
  has_comma = @accept(",")
  has_in = @accept("in")
  has_of = not has_in and @accept("of")
  if @attempt((edit r) => r.readable_year()) is some(year) {
    // "He spoke on January 3 in last year's hall."
    is_loose = has_in or (has_comma and has_of)
    return if is_loose and @is_at_possessive() { none } else { year }
  }

  if @accept_short_year() { return :unknown }
  if not @accept_other_year() { return none }

  // Not in "January 3, the same year as his wife" or "on January 3 the next year's work begins".
  if has_in or has_of or not (has_comma or @is_at_possessive()) { :unknown } else { none }
}

fn Reader.readable_year(edit self) -> YearName? {
  if @units_away("year") is some(years) { return :away(years) }
  if @accept_all(["the", "year"]) { _ = @accept_all(["of", "our", "lord"]) }
  if @accept_all(["a", ".", "d"]) or @accept_all(["a", "d"]) or @accept("ad") {
    _ = @accept(".")
    _ = @accept(",")
  }

  @year_name()
}

// Reads "'51". A closing quotation mark has a space after it, and so isn't taken for this.
fn Reader.accept_short_year(edit self) -> Bool {
  [mark, figures, ..] = @tokens[@at..] else return false
  is_year = figures.kind is :number(_) and figures.text.size == 2 and figures.start == mark.end
  is_year and @accept_any(["'", "’", "‘"]) and @accept(figures.text)
}

// Reads "that year", "the same year", or the beginning of "the year of the flood".
fn Reader.accept_other_year(edit self) -> Bool {
  if @accept_all(["the", "year"]) {
    return @accept_short_year()
      or @accept_any(["of", "before", "after", "following"])
      or @next_kind() is :number(_) | :number_word(_)
  }

  @accept_other("year")
}

// Reads "that week" or "the following week", or the same with another unit.
fn Reader.accept_other(edit self, unit: Str) -> Bool {
  @accept_all(["that", unit])
    or (@accept_any(["the", "that"]) and @accept_any(other_times) and @accept(unit))
}

// Reads "the following year" or "the year before", if it's here. That gives no date, but may have a
// date after it that isn't in the paper's own year.
fn Reader.pass_other_year(edit self, edit sentence: Sentence) -> Lead? {
  var ahead = copy self
  is_other = if ahead.accept_all(["the", "year"]) {
    ahead.accept_any(["before", "after", "following"])
  } else {
    ahead.accept_other("year")
  }

  if not is_other or ahead.is_at_possessive() { return none }
  sentence.read_to(@tokens, @first)
  if @opens_sentence() { sentence.periods = [:year(:unknown)] }
  if not (ahead.accept("on") or ahead.accept_all([",", "on"])) { return none }
  @at = ahead.at
  :other_year
}

// After a date in a year that can't be known, the rest of its run is in that year too.
fn Reader.stay_in_other_year(edit self) -> Lead? {
  if @lead is not :other_year { return none }
  @at = try @rest_of_run()
  :other_year
}

fn Lead.hides(self, meaning: Meaning) -> Bool {
  self is :other_year and meaning is :date(_, :named(_, :unsaid), _) | :bare_date(_, :unsaid, _)
}

// Whether the phrase is the month or the date in "the following March 4".
fn Reader.follows_other_time(self) -> Bool {
  @tokens[@first].kind is :month(_) | :short_month(_)
    and @tokens[..@first] is [.., the, other]
    and the.text == "the"
    and other_times.has(other.text)
}

fn Reader.is_at_year(self) -> Bool {
  var ahead = copy self
  ahead.trailing_year() is not none
}

// Whether "in" comes next, with or without a comma.
fn Reader.is_at_in(self) -> Bool {
  var ahead = copy self
  _ = ahead.accept(",")
  ahead.accept("in")
}

// In "December 30 to January 2, 1926", or "March 4 or 5, 1851", the year at the end dates the first
// day too. This only looks ahead, and leaves the later dates to be read on their own.
fn Reader.shared_year(self, month: Month) -> YearName? {
  var ahead = copy self, latest = month, new_years: i16 = 0
  for _ in 1..most_days_in_year {
    is_after_day = ahead.previous_kind().is_numeric()
    if ahead.is_at_new_clause() or not ahead.accept_link() { return none }
    is_after_comma = ahead.is_after([","])
    later = try ahead.listed_date()
    if later.month is some(named) {
      if named < latest { new_years += 1 }
      latest = named
    } else if not is_after_day or (is_after_comma and not ahead.is_at([","])) {
      continue  // It may be a count, as in "three in March and 4 in 1902".
    }

    year = ahead.attempt((edit r) => r.trailing_year()) else continue

    // "on January 20 and 4 of last year's officers"
    if later.month is none and ahead.is_at_possessive() { return none }
    return match year {
      :away(years) => :away(years - new_years)
      :numbered(number) => :numbered(number - new_years)
      :unknown => :unknown
    }
  }

  none
}

// `month` is none for a day by itself.
data ListedDate { month: Month?, has_day: Bool }

// Passes over a day, a month or both, and any weekday before them.
fn Reader.listed_date(edit self) -> ListedDate? {
  if @weekday_and_time() is not none { @pass_to_date() }
  has_day = @accept_day()
  month = @attempt((edit r) => {
    if has_day { _ = r.accept("of") or r.accept_all(["day", "of"]) }
    r.month_word()
  })

  if month is none and not has_day { return none }
  ListedDate { month, has_day: has_day or @accept_day() }
}

fn Reader.accept_day(edit self) -> Bool {
  @attempt((edit r) => {
    _ = r.accept("the")
    r.day_number()
  }) is not none
}

// The same, but not a month by itself.
fn Reader.listed_day(edit self) -> ListedDate? {
  date = try @listed_date()
  if date.has_day { date } else { none }
}

// A comma before "and" only belongs to a list if there was one before the last date too. There's no
// list in "He died January 3, and March 4, 1851, was his birthday".
fn Reader.is_at_new_clause(self) -> Bool {
  var ahead = copy self
  if not ahead.accept_all([",", "and"]) { return false }
  before = @tokens[..@at]
  edge = before.find_last_where(token => not is_part_of_date(token)) else return true
  if edge == 0 or before[edge].text != "," { return true }

  // "Friday, March 7, and Saturday, March 8"
  if before[edge - 1].kind is :weekday(_) { return ahead.weekday() is none }
  not is_part_of_date(before[edge - 1])
}

fn is_part_of_date(token: Token) -> Bool {
  token.kind.is_numeric()
    or token.kind is :month(_) | :short_month(_)
    or token.text is "the" | "day" | "of" | "." | "-"
}

// The year that a phrase ends with, as in "in 1851", "May of last year" or "ten years ago".
fn Phrase.year(self) -> YearName? {
  match (@meaning, @shift) {
    (:year(year) | :month(:of_year(_, year)) | :date(_, :of_year(_, year), _), none) => year
    (:year(:away(0)), some(shift)) if shift.unit is :year => :away(shift.count)
    else => none
  }
}

fn Phrase.has_year(self) -> Bool {
  @shift?.unit is :year or @meaning is :date(_, :of_year(_, _), _) | :date_after_year(_, _, _, _)
}

// A year and "on" may give their year to a date that says nothing of its own, and a month may give
// its tense to the next one in a list.
fn Lead.apply(self, meaning: Meaning) -> Meaning {
  if self is :list(item) and meaning is :month(_) { return with_tense(meaning, side_of(item)) }
  if self is :year(year) and meaning is :date(day, :named(month, :unsaid), weekday) {
    :date_after_year(day, month, weekday, year)
  } else {
    meaning
  }
}
