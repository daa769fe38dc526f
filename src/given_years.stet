// The year that follows a month or a date: ", 1851", "in the year 1851", "of that year".
part of phrases

// These count a year from some other event, as in "the following year".
const other_years: [Str] = ["same", "following", "next", "previous", "preceding"]

fn Reader.trailing_year(edit self) -> YearName? {
  has_comma = @accept(",")
  has_in = @accept("in")
  has_of = not has_in and @accept("of")
  if @attempt((edit r) => r.readable_year()) is some(year) {
    // "He spoke on January 3 in last year's hall."
    is_loose = has_in or (has_comma and has_of)
    return if is_loose and @is_at_possessive() { none } else { year }
  }

  // After a bare comma, "the next year" may begin a new clause.
  is_attached = has_in or has_of or not has_comma
  if @accept_short_year() or (is_attached and @accept_other_year()) { :unknown } else { none }
}

fn Reader.readable_year(edit self) -> YearName? {
  if @units_away("year") is some(years) { return :away(years) }
  if @accept_all(["the", "year"]) { _ = @accept_all(["of", "our", "lord"]) }
  if @accept_all(["a", ".", "d"]) or @accept_all(["a", "d"]) or @accept("ad") {
    _ = @accept(".")
    _ = @accept(",")
  }

  @year_name()
}

// Reads "'51". A closing quotation mark has a space after it, and so isn't taken for this.
fn Reader.accept_short_year(edit self) -> Bool {
  [mark, figures, ..] = @tokens[@at..] else return false
  is_year = figures.kind is :number(_) and figures.text.size == 2 and figures.start == mark.end
  is_year and @accept_any(["'", "’", "‘"]) and @accept(figures.text)
}

// Reads "that year", "the same year", or the beginning of "the year of the flood".
fn Reader.accept_other_year(edit self) -> Bool {
  if @accept_all(["that", "year"]) { return true }
  if @accept_all(["the", "year"]) {
    return @accept_short_year()
      or @accept_any(["of", "before", "after", "following"])
      or @next_kind() is :number(_) | :number_word(_)
  }

  @accept_any(["the", "that"]) and @accept_any(other_years) and @accept("year")
}

fn Reader.is_at_year(self) -> Bool {
  var ahead = copy self
  ahead.trailing_year() is not none
}

// Whether "in" comes next, with or without a comma.
fn Reader.is_at_in(self) -> Bool {
  var ahead = copy self
  _ = ahead.accept(",")
  ahead.accept("in")
}

// "On the 4th in 1851" has no month, and isn't in the paper's own. But the number in "on the 4th,
// 1200 sheep were sold" isn't a year.
fn Reader.is_at_distant_year(self) -> Bool {
  var ahead = copy self
  year = ahead.trailing_year()
  year is :unknown or (year is :numbered(_) and @is_at_in())
}

// In "December 30 to January 2, 1926", the year at the end dates the first month too. This only
// looks ahead, and leaves the second date to be read as a phrase of its own.
fn Reader.shared_year(self, month: Month) -> YearName? {
  var ahead = copy self
  if not (ahead.accept_any(range_words) or ahead.accept_any(["and", "or"])) { return none }
  _ = ahead.attempt((edit r) => r.day_number())
  later_month = try ahead.month_word()
  _ = ahead.attempt((edit r) => r.day_number())
  year = try ahead.trailing_year()
  if month <= later_month { return year }
  match year {
    :away(years) => :away(years - 1)
    :numbered(number) => :numbered(number - 1)
    :unknown => :unknown
  }
}
