// A time of day gives no date, but may stand inside one, as in "Friday at 8 p.m., Jan. 21".
part of phrases

const short_times: [Str] = ["morn", "aft", "eve"]

// Reads what may stand between a weekday and its date.
fn Reader.pass_to_date(edit self) {
  var has_time = @is_after(times_of_day) or @is_after(plural_times), is_list = false
  loop {
    var ahead = copy self
    has_comma = ahead.accept_pause()

    // "Friday evening, and at noon on Jan. 21" has two clauses.
    if has_time and (is_list or not has_comma) {
      _ = ahead.accept_any(["and", "&", "or"]) or ahead.accept_any(range_words)
    }

    listed_from = if has_time { @at } else { ahead.at }

    // The last full stop of "p.m." may end the sentence too.
    if ahead.is_at_sentence() or not ahead.accept_time_of_day() { break }
    if ahead.is_at_sentence() and ahead.is_at(sentence_openers) { break }
    if @tokens[listed_from..ahead.at].any(token => token.text == ",") { is_list = true }
    (@at, has_time) = (ahead.at, true)
  }

  _ = @accept_pause()
  _ = @accept("on")
}

fn Reader.accept_pause(edit self) -> Bool {
  @accept(",") or (@crosses_dashes and (@accept_all(["-", "-"]) or @accept_any(any_dashes)))
}

fn Reader.accept_time_of_day(edit self) -> Bool {
  if @accept_any(short_times) {
    _ = @accept(".")
    return true
  }

  @accept_any(times_of_day)
    or @accept_any(plural_times)
    or @accept("midnight")
    or @accept_half_of_day()
    or @accept_hours()
}

// Reads "at 8", "from 2 to 5" or "at 2, 7 and 9 p.m."
fn Reader.accept_hours(edit self) -> Bool {
  var ahead = copy self, has_comma = false
  began = @at
  is_introduced = ahead.accept_any(["from", "between"]) or ahead.is_at(["at"])
  while ahead.hour() is some(hour) {
    // The last numbers in "at 8, 3 and 4 January" and "at 8 - 21 January" are days.
    var next = copy ahead
    is_day = has_comma or (next.month_word() is not none and next.day_number() is none)
    if hour is :surely_hour or (is_introduced and not is_day) { @at = ahead.at }
    if is_introduced and ahead.accept(",") {
      has_comma = true
    } else if not (ahead.accept_any(["and", "&", "or"]) or ahead.accept_any(range_words)) {
      break
    }

    if ahead.is_at(["at"]) { break }
  }

  @at > began
}

// Reads "Friday at 8 and Saturday at 2, Jan. 21 and 22", where the 21st isn't the Saturday's. It
// takes a date for each weekday, and there are at most seven.
fn Reader.dates_after_hours(edit self, which: Which) -> List<Term>? {
  var run = List<Span>(), has_times = false
  while run.size < Weekday.all.size and @weekday_and_time() is some(weekday) {
    run.push(Span { first: weekday, last: weekday })
    weekday_end = @at
    @pass_to_date()
    if @tokens[weekday_end..@at].any(token => token.kind is not :mark and token.text != "on") {
      has_times = true
    }

    if @accept_any(["and", "or"]) and not @is_at_weekday() { return none }
  }

  if run.size < 2 or not has_times { return none }
  dates = @run_dates(run.map(span => span.first))
  if dates.size == run.size { @pair(run, dates, which) } else { none }
}

type Hour =
  | surely_hour  // "at 8", "7:30", "8 p.m.", "noon"
  | bare_number  // the 8 in "from 8 to 10", which is a day in "Friday, 8 January"

// Reads what may be an hour.
fn Reader.hour(edit self) -> Hour? {
  has_at = @accept("at")
  if @accept_any(["noon", "midnight"]) { return :surely_hour }
  _ = @accept("about")
  _ = @accept_all(["half", "past"]) or @accept_all(["half", "-", "past"])
  token = try @tokens.get(@at)
  @at += 1
  is_clock_time = token.kind is :word and is_clock_figures(token.text)
  if not is_clock_time and token.kind is not :number(1..=24) | :number_word(1..=12) { return none }
  if token.kind is :number_word(_) { _ = @accept_all(["-", "thirty"]) or @accept("thirty") }

  has_clock = @accept_all(["o", "'", "clock"]) or @accept_all(["o", "’", "clock"])
  has_half = @accept_half_of_day()
  _ = @accept("sharp")
  if has_at or is_clock_time or has_clock or has_half { :surely_hour } else { :bare_number }
}

// "p.m.", "in the evening"
fn Reader.accept_half_of_day(edit self) -> Bool {
  if @accept_all(["a", ".", "m"]) or @accept_all(["p", ".", "m"]) {
    _ = @accept(".")
    return true
  }

  @accept_any(["am", "pm", "noon"])
    or @accept_all(["at", "night"])
    or times_of_day.any(part => @accept_all(["in", "the", part]))
}

// "7:30", "7.30", "8pm"
fn is_clock_figures(word: Str) -> Bool {
  figures = word.trim_suffix("am").trim_suffix("pm")
  word[0].is_digit() and figures.bytes.all(byte => byte.is_digit() or byte is ':' | '.')
}
