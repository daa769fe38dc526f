// A week, a month or a year that opens a sentence may go with its next phrase, as in "Next week the
// club will meet on Friday". It may not, as in "Last week he fell ill and died on Tuesday".
part of phrases

// Besides `parts_of_month`, these may stand before an opening. "Since" and "after" may not.
const words_before_openings: [Str] = [
  "and", "but", "then", "so", "yet", "now", "in", "on", "at", "for", "during", "throughout",
  "toward", "towards", "starting", "commencing", "early", "earlier", "late", "later", "back",
  "sometime", "just", "only", "exactly", "about", "around", "some", "nearly", "almost", "over",
  "more", "than", "the", "year", "of", "first", "last", "latter", "spring", "summer", "fall",
  "autumn", "winter", "\"", "'", "“", "‘", "(",
]

// A week is so many from the paper's own.
type Period = week(i16) | month(YearMonth) | year(YearName)

// How a phrase is read within one period.
pub data Rewording { meaning: Meaning, offset: Offset }

fn Phrase.reworded(self, rewording: Rewording) -> Phrase {
  Phrase { ..self, meaning: rewording.meaning, offset: rewording.offset }
}

// Takes note of the phrase that was just added, which may open its sentence.
fn Sentence.pass_phrase(edit self, reader: Reader, phrase: Phrase, published: Date) {
  // A run may be read as several phrases, as in "Jan. 4 and Feb. 5".
  is_reached = not phrase.within.is_empty() or phrase.meaning is :date_after_year(_, _, _, _)
  @run_goes_on_at = if is_reached { reader.rest_of_run() } else { none }
  if @run_goes_on_at is not none { return }
  @periods = if reader.opens_sentence() { phrase.periods(published) } else { [] }
}

fn Reader.opens_sentence(self) -> Bool {
  edge = @tokens[..@first].find_last_where(
    token => not (words_before_openings.has(token.text) or parts_of_month.has(token.text))
  ) else return true
  if @tokens[edge].kind is not :mark { return false }

  // A capital shows it after a dateline too, or after the full stop of "p.m."
  has_capital = @tokens[edge + 1..].first_where(token => token.kind is not :mark)?.is_capitalized
  mark = @tokens[edge].text
  is_sentence_end(@tokens, edge)
    or (has_capital == true and (mark is "." | ":" or any_dashes.has(mark)))
}

// Each period that a phrase can mean. "January 1902" gives its year as well.
fn Phrase.periods(self, published: Date) -> List<Period> {
  if @meaning is not :week(_) | :month(_) | :year(_) { return [] }

  // A Sunday is in two weeks, but that's allowed for when a weekday is dated.
  from = if @meaning is :week(_) { published.monday() } else { published }
  has_year = @shift?.unit is :year or @meaning is :month(:of_year(_, _))
  var periods = List<Period>()
  for when in @resolve(from).readings {
    if when is :week(monday) and i16.of(time.days_between(from, monday) / 7) is some(weeks) {
      periods.push(:week(weeks))
    }

    if when is :month(month) { periods.push(:month(month)) }
    if when is :year(_) or (when is :month(_) and has_year) {
      periods.push(:year(:numbered(when.first_day().year)))
    }
  }

  periods
}

// If more of a run comes after the phrase that was just read, returns where.
fn Reader.rest_of_run(self) -> Size? {
  var ahead = copy self
  ahead.pass_to_date()
  has_comma = ahead.is_after([","])
  if ahead.is_after(["on"]) or not (ahead.accept_link() or has_comma) { return none }
  if ahead.is_after(["or"]) { _ = ahead.accept("on") }

  // "He came Monday, and Friday he left" has two clauses.
  is_in_list = @follows([","]) or @has_read([","])
  if has_comma and ahead.is_after(["and"]) and not is_in_list { none } else { ahead.at }
}

// Rewords a term for each of the periods that its words leave room for. `span` has the earlier
// dates of its span, if it has any.
fn reword(term: Term, periods: [Period], span: read Passage?) -> List<Rewording> {
  if term.step is not none { return [] }
  periods.filter_map(period => {
    if period is :week(weeks) { return term.in_week(weeks) }
    is_later = span is some(earlier) and try earlier.runs_out_of_period(term.meaning)
    Rewording { meaning: try period.date(term.meaning, is_later), offset: term.offset }
  })
}

// As in "next week Friday to Monday", the week is that of a span's first day.
fn Term.in_week(self, weeks: i16) -> Rewording? {
  (first, offset) = match @meaning {
    :weekday(weekday, which) if is_unplaced(which) => @in_span else (weekday, @offset)
    :no_readings => try @in_span
    else => return none
  }

  Rewording { meaning: :weekday_of_week(first, weeks), offset }
}

// What a date means in this period, or in the one after it.
fn Period.date(self, meaning: Meaning, is_later: Bool) -> Meaning? {
  step = if is_later { 1 } else { 0 }
  match (self, meaning) {
    (:month(given), :bare_date(day, which, weekday)) if is_unplaced(which) => {
      month = try given.plus_months(step)
      :date(day, :of_year(month.month, :numbered(month.year)), weekday)
    }
    (:year(given), :date(day, :named(month, which), weekday)) if is_unplaced(which) => {
      :numbered(year) = given else return :no_readings
      :date(day, :of_year(month, :numbered(try time.Year.of(year + step))), weekday)
    }
    else => none
  }
}

// Whether a span that goes on to this date has passed the end of the month or the year that it
// began in. Returns none if the date is written differently, and so follows the first by itself.
fn Passage.runs_out_of_period(self, later: Meaning) -> Bool? {
  match (@phrases[0].meaning, later) {
    (:bare_date(first, _, _), :bare_date(day, _, _)) => day <= first and not @is_move

    // A move may be to an earlier date.
    (:date(first, :named(from, _), _), :date(day, :named(month, _), _)) => if @is_move {
      from == 12 and month == 1
    } else {
      (month, day) <= (from, first)
    }
    else => none
  }
}

// Whether the phrase itself has no word such as "next", though a verb may bear on it.
fn is_unplaced(which: Which) -> Bool { which is :unsaid | :by_now | :from_now | :maybe_past }
