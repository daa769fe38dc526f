// Phrases that name a month or a year, with or without a day: "the third of last month",
// "Jan. 14, 1927", "next March", "in 1902".
part of phrases

// A number outside these is taken for a quantity, and so is one before any of `counted_things`.
const earliest_year = 1000
const latest_year = 2199

const counted_things: [Str] = [
  "people", "persons", "men", "women", "children", "members", "visitors", "votes", "copies",
  "dollars", "pounds", "acres", "tons", "feet", "yards", "miles", "cases",
]

// These months are also people's names, so by themselves they need a word like "in" before them.
const names_of_people: [Month] = [3, 4, 5, 6, 8]

const time_prepositions: [Str] = [
  "in", "during", "since", "until", "till", "through", "early", "mid",
]

// "The 3rd" is a date only if no noun comes next, as one does in "the 3rd floor".
const words_after_dates: [Str] = [
  "at", "in", "and", "or", "but", "when", "to", "for", "by", "with", "was", "will", "the", "a",
  "he", "she", "it", "they", "there",
]

// Reads "last month" or "the year after next", and returns how many of that unit away it is.
fn Reader.units_away(edit self, unit: Str) -> i16? {
  if @accept_all(["this", unit]) or @accept_all(["the", "present", unit]) { return 0 }
  if not @is_after(determiners) {
    if @accept_all(["last", unit]) { return -1 }
    if @accept_all(["next", unit]) { return 1 }
  }

  @attempt((edit r) => {
    _ = r.accept("the")
    if r.accept_all([unit, "before", "last"]) { return -2 }
    if r.accept_all([unit, "after", "next"]) { 2 } else { none }
  })
}

fn Reader.year_name(edit self) -> YearName? {
  if @units_away("year") is some(years) { return :away(years) }
  :number(year) = try @next_kind() else return none
  if earliest_year <= year <= latest_year and not @is_at(counted_things) {
    :numbered(year)
  } else {
    none
  }
}

fn Reader.year_phrase(edit self) -> Meaning? {
  is_introduced = @follows(time_prepositions) or @follows(["of", "year"])
  name = try @year_name()
  if name is :away(_) or is_introduced { :year(name) } else { none }
}

fn Reader.month_word(edit self) -> Month? {
  match try @next_kind() {
    :month(month) => month
    :short_month(month) => {
      _ = @accept(".")
      month
    }
    else => none
  }
}

// Reads whatever says which March is meant, such as ", 1926", "of last year" or "next".
fn Reader.qualify(edit self, month: Month, which: Which) -> MonthName {
  year = @attempt((edit r) => {
    _ = r.accept_any([",", "of"])
    r.year_name()
  })

  if year is some(name) { return :of_year(month, name) }
  :named(
    month,
    if which is :unsaid { @attempt((edit r) => r.trailing_which()) else which } else { which },
  )
}

fn Reader.month_phrase(edit self) -> Meaning? {
  if @units_away("month") is some(months) { return :month(:away(months)) }

  is_introduced = @accept_all(["mid", "-"]) or @follows(time_prepositions)
  which = @leading_which()
  is_short = @tokens.get(@at)?.kind is :short_month(_)
  month = try @month_word()
  name = @qualify(month, which)
  if name is not :named(_, :unsaid) { return :month(name) }

  // "The end of June" is a month, but "the daughter of June Smith" has none.
  is_loosely_introduced = @follows(["of", "late", "for", "from", "to", "before", "after"])
    and @tokens.get(@at)?.is_capitalized != true
  is_month = is_introduced or is_loosely_introduced or not names_of_people.has(month)
  if is_month and not is_short and not @follows(["every", "each"]) { :month(name) } else { none }
}

fn Reader.day_number(edit self) -> Day? {
  tens = if @accept("twenty") { 20 } else if @accept("thirty") { 30 } else { 0 }
  if tens > 0 { _ = @accept("-") }
  match try @next_kind() {
    :ordinal_word(number) => Day.of(tens + number)
    :number(number) | :ordinal(number) if tens == 0 => Day.of(number)
    else => none
  }
}

// Reads a date, and the weekday before it if there is one.
fn Reader.date_phrase(edit self) -> Meaning? {
  var which = @leading_which()
  weekday = @weekday()
  if weekday is not none {
    _ = @accept_any(times_of_day)
    which = @attempt((edit r) => r.trailing_which()) else which
    _ = @accept(",")
  }

  // In "next Friday, January 14", it's the Friday that's next.
  month_which: Which = if weekday is none { which } else { :unsaid }
  if @attempt((edit r) => r.month_then_day(month_which)) is some((day, month)) {
    return :date(day, month, weekday)
  }

  if weekday is none and which is not :unsaid { return none }
  if @attempt((edit r) => r.day_then_month()) is some((day, month)) {
    return :date(day, month, weekday)
  }

  day = try @day_alone(
    is_introduced: weekday is not none or @follows(["on", "until", "till", "since"])
  )
  :bare_date(day, which, weekday)
}

fn Reader.month_then_day(edit self, which: Which) -> (Day, MonthName)? {
  month = try @month_word()
  has_the = @accept("the")
  day = try @day_number()

  // "In March the first shipment came", "last March 30 men were hired"
  could_be_count = has_the
    or @previous_kind() is :ordinal_word(_)
    or which is not :unsaid
    or @follows(["in", "during"])
  name = @qualify(month, which)
  if could_be_count and name is :named(_, _) and not @is_end_of_date() { none } else { (day, name) }
}

fn Reader.day_then_month(edit self) -> (Day, MonthName)? {
  if @follows(["a", "one", "-"]) { return none }  // "a third of last month"
  _ = @accept("the")
  day = try @day_number()
  kind = @previous_kind()
  if kind is not :number(_) {
    if @accept_any(["inst", "instant"]) { return (day, :away(0)) }
    if @accept_any(["ult", "ultimo"]) { return (day, :away(-1)) }
    if @accept_any(["prox", "proximo"]) { return (day, :away(1)) }
  }

  has_of = @accept("of") or @accept_all(["day", "of"])
  if (has_of and kind is :number(_)) or (not has_of and kind is :ordinal_word(_)) { return none }

  name: MonthName = if has_of and @units_away("month") is some(months) {
    :away(months)
  } else {
    which: Which = if has_of { @leading_which() } else { :unsaid }
    @qualify(try @month_word(), which)
  }

  // "the first of last month's concerts"
  if has_of and @is_at(["'", "’"]) and @tokens.get(@at + 1)?.text == "s" {
    none
  } else {
    (day, name)
  }
}

fn Reader.day_alone(edit self, is_introduced: Bool) -> Day? {
  if not @accept("the") { return none }
  day = try @day_number()
  if @previous_kind() is :number(_) { return none }
  if @accept_all(["of", "the", "month"]) or (is_introduced and @is_end_of_date()) {
    day
  } else {
    none
  }
}

// Whether the day that was just read stands by itself. One that's spelled out is more often an
// adjective, so it needs better evidence.
fn Reader.is_end_of_date(self) -> Bool {
  next = @tokens.get(@at) else return true
  if next.kind is :mark { return next.text != "-" }
  if @previous_kind() is :ordinal_word(_) { next.text == "at" } else { @is_at(words_after_dates) }
}
