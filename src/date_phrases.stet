// Phrases that name a month or a year, with or without a day: "the third of last month",
// "Jan. 14, 1927", "next March", "in 1902".
part of phrases

// A number outside these is taken for a quantity, and so is one before any of `counted_things`.
const earliest_year = 1000
const latest_year = 2199

const counted_things: [Str] = [
  "people", "persons", "men", "women", "children", "members", "visitors", "votes", "copies",
  "dollars", "pounds", "acres", "tons", "feet", "yards", "miles", "cases",
]

// These months are also people's names, so by themselves they need a word like "in" before them.
const names_of_people: [Month] = [3, 4, 5, 6, 8]

const time_prepositions: [Str] = [
  "in", "during", "since", "until", "till", "through", "throughout", "early", "mid",
]

// After one of these and "of", a month stays a month.
const parts_of_month: [Str] = [
  "month", "beginning", "middle", "end", "close", "part", "half", "rest", "remainder", "course",
  "whole",
]

// Reads "last month" or "the year after next", and returns how many of that unit away it is.
fn Reader.units_away(edit self, unit: Str) -> i16? {
  if @accept_all(["this", unit]) { return 0 }
  if @accept_all(["the", "present", unit]) or @accept_all(["the", "current", unit]) { return 0 }
  if not @is_after(determiners) {
    if @accept_all(["last", unit]) { return -1 }
    if @accept_all(["next", unit]) { return 1 }
  }

  @attempt((edit r) => {
    _ = r.accept("the")
    if r.accept_all([unit, "before", "last"]) { return -2 }
    if r.accept_all([unit, "after", "next"]) { 2 } else { none }
  })
}

fn Reader.year_name(edit self) -> YearName? {
  if @units_away("year") is some(years) { return :away(years) }
  :number(year) = try @next_kind() else return none
  if earliest_year <= year <= latest_year and not @is_at(counted_things) {
    :numbered(year)
  } else {
    none
  }
}

fn Reader.year_phrase(edit self) -> Meaning? {
  is_introduced = @follows(time_prepositions) or @follows(["of", "year"]) or @lead is :list(_)
  name = try @year_name()
  if name is :away(_) or is_introduced { :year(name) } else { none }
}

fn Reader.month_word(edit self) -> Month? {
  match try @next_kind() {
    :month(month) => month
    :short_month(month) => {
      _ = @accept(".")
      month
    }
    else => none
  }
}

// Reads whatever says which March is meant, such as ", 1926", "of last year" or "next".
fn Reader.qualify(edit self, month: Month, which: Which) -> MonthName {
  // A sentence may end at "3 Dec.", but doesn't begin with "A. D."
  if @is_at_sentence() and not @is_at(["a", "ad"]) { return :named(month, which) }
  year = @attempt((edit r) => r.trailing_year()) else @shared_year(month)

  if year is some(name) { return :of_year(month, name) }
  if @follows_other_time() { return :of_year(month, :unknown) }
  :named(
    month,
    if which is :unsaid {
      @attempt((edit r) => r.trailing_which("year")) else which
    } else {
      which
    },
  )
}

fn Reader.month_phrase(edit self) -> Meaning? {
  if @units_away("month") is some(months) { return :month(:away(months)) }

  is_introduced = @accept_all(["mid", "-"]) or @follows(time_prepositions) or @lead is :list(_)
  which = @leading_which()
  is_short = @tokens.get(@at)?.kind is :short_month(_)
  month = try @month_word()

  // "The end of June" is a month, but "the daughter of June Smith" has none.
  is_loosely_introduced = @follows(["of", "late", "for", "from", "to", "before", "after"])
    and @tokens.get(@at)?.is_capitalized != true
  is_month = is_introduced or is_loosely_introduced or not names_of_people.has(month)

  // "He married May in 1902"
  could_be_name = which is :unsaid and (not is_month or (is_short and not is_introduced))
  if could_be_name and not @follows(["and", "or"]) and @is_at_in() { return none }

  name = @qualify(month, which)
  if name is not :named(_, :unsaid) { return :month(name) }
  if is_month and not is_short and not @follows(["every", "each"]) { :month(name) } else { none }
}

// Reads "last month on the 3rd", and returns the same as for "the 3rd of last month".
fn Reader.days_after_month(edit self) -> List<Term>? {
  months = try @units_away("month")
  _ = @accept(",")
  if not @accept("on") { return none }
  weekday = @weekday_and_time()
  if weekday is not none { @pass_to_date() }
  if not @accept("the") or @is_at_counts() { return none }
  days = try @day_numbers([], r => r.previous_kind() is not :number(_))
  is_day =
    @previous_kind() is not :number(_) and @is_day_with_no_month(may_have_of: weekday is not none)
  if not is_day or @is_at_distant_time() { return none }

  dates_of(days, :away(months), weekday)
}

// Reads the month in "the end of December 12 families", where the number would pass for a day.
fn Reader.month_before_count(edit self) -> Meaning? {
  if not @follows_part_of_month() { return none }
  which = @leading_which()
  month = try @month_word()
  var ahead = copy self
  _ = ahead.accept("the")
  if not (try @tokens.get(ahead.at)).kind.is_numeric() or @is_at_year() { return none }

  // "The end of March 4, 1851" is still in 1851.
  if ahead.day_numbers([], _ => true) is not none
      and ahead.qualify(month, which) is :of_year(_, year)
      and not ahead.is_at_possessive() {
    @at = ahead.at
    return :month(:of_year(month, year))
  }

  :month(:named(month, which))
}

fn Reader.follows_part_of_month(self) -> Bool {
  if not @follows(["of"]) { return false }
  match @tokens[..@first].last_items(3).map(token => token.text)[..] {
    ["week", "end", _] => false  // Old papers print "weekend" as two words.
    [.., part, _] => parts_of_month.has(part)
    else => false
  }
}

fn Reader.day_number(edit self) -> Day? {
  tens = if @accept("twenty") { 20 } else if @accept("thirty") { 30 } else { 0 }
  if tens > 0 { _ = @accept("-") }
  match try @next_kind() {
    :ordinal_word(number) => Day.of(tens + number)
    :number(number) | :ordinal(number) if tens == 0 => Day.of(number)
    else => none
  }
}

// Reads a date, and the weekday before it if there is one.
fn Reader.date_phrase(edit self) -> List<Term>? {
  var which = @leading_which()
  if @attempt((edit r) => r.dates_after_hours(which)) is some(dates) { return dates }
  run = @loose_run() else []
  if not run.is_empty() {
    which = @attempt((edit r) => r.trailing_which("week")) else which
    @pass_to_date()
  }

  if run.size > 1 or run.any(span => span.length > 0) { return @paired_dates(run, which) }
  if run.size == 1 and @is_at(["("]) {
    dates = @paired_dates(run, which)
    return if @is_after([")"]) { dates } else { none }
  }

  weekday = run.first()?.first

  // In "next Friday, January 14", it's the Friday that's next.
  month_which: Which = if weekday is none { which } else { :unsaid }
  if @attempt((edit r) => r.month_then_day(month_which)) is some((days, month)) {
    return dates_of(days, month, weekday)
  }

  if weekday is none and which is not :unsaid { return none }
  if @attempt((edit r) => r.day_then_month()) is some((days, month)) {
    return dates_of(days, month, weekday)
  }

  @day_alone(which, weekday)
}

// `weekday` is the first day's.
fn dates_of(days: [ListedDay], month: MonthName, weekday: Weekday?) -> List<Term> {
  List.filled_by(days.size, at => Term {
    meaning: :date(days[at].day, month, if at == 0 { weekday } else { days[at].weekday }),
    is_joined: days[at].is_joined,
  })
}

fn Reader.month_then_day(
  edit self,
  which: Which,
  expected: [Weekday] = [],
) -> (List<ListedDay>, MonthName)? {
  month = try @month_word()
  has_the = @accept("the")
  is_at_counts = @is_at_counts_after_month(which)
  days = try @day_numbers(expected, r => r.is_further_day())
  if @is_inside_shift() { return none }

  could_be_count = @could_be_count_after_month(which, has_the)
  name = @qualify(month, which)
  if not could_be_count or not expected.is_empty() or name is not :named(_, _) {
    return (days, name)
  }

  if @is_day_of_vague_month() and not is_at_counts { (days, name) } else { none }
}

fn Reader.day_then_month(edit self, expected: [Weekday] = []) -> (List<ListedDay>, MonthName)? {
  // "a third of last month"
  if @follows(["a", "one", "-"]) and @lead is not :span(_) { return none }
  _ = @accept("the")
  days = try @day_numbers(expected, _ => true)
  kind = @previous_kind()
  if kind is not :number(_) {
    if @accept_any(["inst", "instant"]) { return (days, :away(0)) }
    if @accept_any(["ult", "ultimo"]) { return (days, :away(-1)) }
    if @accept_any(["prox", "proximo"]) { return (days, :away(1)) }
  }

  has_of = @accept("of") or @accept_all(["day", "of"])
  if (has_of and kind is :number(_)) or (not has_of and kind is :ordinal_word(_)) { return none }

  name: MonthName = if has_of and @units_away("month") is some(months) {
    :away(months)
  } else {
    which: Which = if has_of { @leading_which() } else { :unsaid }
    @qualify(try @month_word(), which)
  }

  // The 8 in "at 8 March 7" is the hour.
  var ahead = copy self
  if kind is :number(_) and @follows(["at"]) and ahead.day_number() is not none { return none }

  // "the first of last month's concerts"
  if has_of and @is_at_possessive() { none } else { (days, name) }
}
