// Phrases that name a day without its month: "yesterday", "next Friday".
part of phrases

const times_of_day: [Str] = ["morning", "forenoon", "noon", "afternoon", "evening", "night"]

// After one of these, "last" and "next" are counted from some other event, as in "the last night
// of the fair" or "his last Sunday in the parish". "Her" may also be like "him", as in "a party
// for her last Sunday", so it only casts doubt.
const determiners: [Str] = ["the", "his", "its", "their", "our", "my", "your"]

// After one of these, a weekday is a habit or a feast, or is counted from some other event.
const weekday_spoilers: [Str] = [
  "every", "each", "any", "one", "a", "other", "following", "previous", "preceding", "same",
  "first", "second", "third", "fourth", "fifth", "good", "easter", "ash", "palm", "shrove",
  "maundy", "whit",
]

// Reads "tomorrow", "tomorrow (Friday)" or "this (Thursday) evening".
fn Reader.nearby_phrase(edit self) -> Meaning? {
  if @attempt((edit r) => if r.accept("this") { r.weekday_in_brackets() } else { none })
      is some(weekday) {
    _ = @accept_any(times_of_day)
    return :days_away_on(0, weekday)
  }

  days = try @nearby_day()
  weekday = @attempt((edit r) => r.weekday_in_brackets()) else return :days_away(days)
  :days_away_on(days, weekday)
}

// A time of day may come first, as in "tomorrow evening (Friday)".
fn Reader.weekday_in_brackets(edit self) -> Weekday? {
  _ = @accept_any(times_of_day)
  if not @accept("(") { return none }
  weekday = try @weekday_and_time()
  if @accept(")") { weekday } else { none }
}

// Returns how many days from publication "yesterday" and its like are.
fn Reader.nearby_day(edit self) -> i16? {
  if @accept_any(["today", "tonight"]) { return 0 }
  if @accept("yesterday") { return -1 }
  if @accept("tomorrow") { return 1 }
  if @accept("this") {
    return if @accept_any(times_of_day) { 0 } else { none }
  }

  if @accept("last") {
    return if not @follows(determiners) and @accept_any(["night", "evening"]) { -1 } else { none }
  }

  _ = @accept("the")
  if @accept_all(["day", "before", "yesterday"]) { return -2 }
  if @accept_all(["night", "before", "last"]) {
    // Not in "the night before last Tuesday" or "the night before last March 4".
    var ahead = copy self
    return if @is_at_weekday() or ahead.month_then_day(:unsaid) is not none { none } else { -2 }
  }

  if @accept_all(["day", "after", "tomorrow"]) { return 2 }
  none
}

// Reads the word that says which Friday or which March is meant, if there is one.
fn Reader.leading_which(edit self) -> Which {
  if @accept_all(["this", "past"]) or @accept_all(["this", "last"]) { return :past }
  if @accept_all(["this", "coming"]) or @accept_all(["the", "coming"]) { return :coming }
  if @accept("last") { return :last }
  if @accept("next") { return :next }
  if @accept("this") { :this } else { :unsaid }
}

// The same, for "Friday last", "March next" or "Friday of the past week". `unit` is how often the
// day or the month comes round.
fn Reader.trailing_which(edit self, unit: Str) -> Which? {
  // "The past week" may be last week or the last seven days, which are the readings of "last".
  if @accept("of") {
    if not @accept_any(["the", "this"]) { return none }
    if @accept_all(["past", unit]) { return :last }
    return if @accept_all(["coming", unit]) { :next } else { none }
  }

  which: Which = if @accept("last") { :last } else if @accept("next") { :next } else { return none }

  // In "on Friday next door" or "in March last year", the word belongs to what follows it.
  if @is_at(["door", "to", "week", "month", "year"]) { none } else { which }
}

fn Reader.weekday_phrase(edit self) -> List<Term>? {
  var which = @leading_which()
  if @attempt((edit r) => r.weekdays_of_other_week()) is not none { return [] }
  if which is :unsaid and @attempt((edit r) => r.weekdays_of_week()) is some(days) { return days }
  if @attempt((edit r) => r.spans_after_words(which)) is some(days) { return @with_week(days) }
  var weekdays = try @weekdays()
  if which is :unsaid {
    if @follows(weekday_spoilers) or @follows_nth() { return [] }

    // "Sunday school" is no day, and doesn't hide the rest of a list.
    if @is_at(["school", "schools"]) and (weekdays.size == 1 or weekdays.last() == :sunday) {
      _ = weekdays.pop()
    }

    // "the Friday before Christmas"
    if @follows(["the"]) and @is_at(["before", "after", "following", "preceding"]) { return [] }
    which = @attempt((edit r) => r.trailing_which("week")) else :unsaid
  } else if @follows(determiners) {
    return []
  }

  @with_week(weekdays.map(weekday => Term { meaning: :weekday(weekday, which) }))
}

// Reads the end of "Tuesday week", if it's there.
fn Reader.with_week(edit self, terms: [Term]) -> List<Term> {
  var ahead = copy self
  if not ahead.accept("week") { return terms }

  // Not in "Tuesday week-days" or "Tuesday week of Jan. 10".
  _ = ahead.accept("-")
  if ahead.is_at(["day", "days", "end", "ends"]) { return terms }
  if ahead.accept("of") and ahead.listed_day() is not none { return terms }

  @at += 1
  terms.map(term => {
    :weekday(weekday, which) = term.meaning else return term
    tense: Which = if which is :by_now | :from_now { which } else { :unsaid }
    Term { ..term, meaning: :weekday_week(weekday, which, tense) }
  })
}

// "The 2nd Tuesday" is like "the second Tuesday".
fn Reader.follows_nth(self) -> Bool { @tokens.get(@first - 1)?.kind is :ordinal(1..=5) }

// Reads the end of "Tuesday of last week" or "Tuesday, last week".
fn Reader.week_after_weekday(edit self) -> i16? {
  has_comma = @accept(",")
  _ = @accept_any(["of", "in"])
  weeks = try @units_away("week")

  // "He died Tuesday, last week's paper said", "It met Tuesday, next week on Friday it meets again"
  var ahead = copy self
  _ = ahead.accept("on") or ahead.accept_all([",", "on"])
  if has_comma and (@is_at_possessive() or ahead.weekday() is not none) { none } else { weeks }
}

fn Reader.week_phrase(edit self) -> List<Term>? {
  if @units_away("week") is some(weeks) {
    // "last week Tuesday", "next week, on Friday"
    run = @attempt((edit r) => {
      // "A year ago" can move a week, but not a day that's named in one.
      if not r.follows(["ago"]) and r.accept_all([",", "on"]) {
        if r.is_at_placed_weekday() { return none }
      } else {
        _ = r.accept("on")
      }

      r.weekday_run()
    }) else return terms_of([:week(weeks)])

    return run.flat_map(span => @count_forward(span, :weekday_of_week(span.first, weeks)))
  }

  which = @leading_which()
  if which is :unsaid or @follows(determiners) or not @accept("weekend") { return none }
  terms_of([:weekend(which)])
}

// Whether a weekday comes next that has its own week or date, as in "on Tuesday next he leaves", or
// that's no day at all.
fn Reader.is_at_placed_weekday(self) -> Bool {
  if not @is_at_weekday() { return false }
  var ahead = Reader { ..self, first: @at }
  terms = ahead.plain_phrase() else return false
  terms.is_empty() or terms.any(term => term.meaning is not :weekday(_, :unsaid))
}
