// An hour gives no date, but may stand inside one, as in "Friday at 8 p.m., Jan. 21".
part of phrases

// Reads what may stand between a weekday and its date.
fn Reader.pass_to_date(edit self) {
  var ahead = copy self
  _ = ahead.accept(",")

  // The last full stop of "p.m." may end the sentence too.
  if ahead.accept_hour() and not (ahead.is_at_sentence() and ahead.is_at(sentence_openers)) {
    @at = ahead.at
  }

  _ = @accept(",")
}

// Reads "Friday at 8 and Saturday at 2, Jan. 21 and 22", where the 21st isn't the Saturday's. It
// takes a date for each weekday, and there are at most seven.
fn Reader.dates_after_hours(edit self, which: Which) -> List<Term>? {
  var run = List<Span>()
  while run.size < Weekday.all.size and @weekday_and_time() is some(weekday) {
    run.push(Span { first: weekday, last: weekday })
    @pass_to_date()
    if @accept_any(["and", "or"]) and not @is_at_weekday() { return none }
  }

  if run.size < 2 or not @has_read(["at"]) { return none }
  dates = @run_dates(run.map(span => span.first))
  if dates.size == run.size { @pair(run, dates, which) } else { none }
}

// A number by itself needs "at", since the 8 in "Friday, 8 January" is the day.
fn Reader.accept_hour(edit self) -> Bool {
  has_at = @accept("at")
  if has_at and @accept_any(["noon", "midnight"]) { return true }
  _ = @accept("about")
  _ = @accept_all(["half", "past"]) or @accept_all(["half", "-", "past"])
  token = @tokens.get(@at) else return false
  @at += 1
  is_clock_time = token.kind is :word and is_clock_figures(token.text)
  if not is_clock_time and token.kind is not :number(1..=24) | :number_word(1..=12) { return false }
  if token.kind is :number_word(_) { _ = @accept_all(["-", "thirty"]) or @accept("thirty") }

  has_clock = @accept_all(["o", "'", "clock"]) or @accept_all(["o", "’", "clock"])
  has_letters = @accept_all(["a", ".", "m"]) or @accept_all(["p", ".", "m"])
  if has_letters { _ = @accept(".") }
  has_half = has_letters
    or @accept_any(["am", "pm", "noon"])
    or @accept_all(["at", "night"])
    or times_of_day.any(part => @accept_all(["in", "the", part]))
  _ = @accept("sharp")
  has_at or is_clock_time or has_clock or has_half
}

// "7:30", "7.30", "8pm"
fn is_clock_figures(word: Str) -> Bool {
  figures = word.trim_suffix("am").trim_suffix("pm")
  word[0].is_digit() and figures.bytes.all(byte => byte.is_digit() or byte is ':' | '.')
}
