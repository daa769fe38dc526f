// The grammar goes by words alone, and so stops at a weekday in two places where the calendar or
// the sentence can show that the phrase goes on. Each rule here reads such a phrase again, to its
// end.
part of phrases

// Reads the phrase that begins here, and brings `sentence` up to it.
fn Reader.whole_phrase(
  edit self,
  edit sentence: Sentence,
  published: Date,
) -> (List<Term>, Shift?)? {
  first = @first
  (terms, shift) = try @phrase()

  // A rule may have moved it, to read the "Friday" of "a week from Friday" by itself.
  @first = first
  sentence.read_to(@tokens, first)

  @attempt((edit r) => r.date_across_dash(terms, sentence, published))
    else @attempt((edit r) => r.run_in_opening_week(terms, shift, sentence))
    else (terms, shift)
}

// A dash may lead to a weekday's own date or to something else, so in "Friday - Jan. 21" the two
// only go together if the 21st can be a Friday. The reader has just read `terms`, here and below.
fn Reader.date_across_dash(
  edit self,
  terms: [Term],
  sentence: Sentence,
  published: Date,
) -> (List<Term>, Shift?)? {
  :weekday(weekday, _) = (try terms.last()).meaning else return none
  var ahead = Reader { ..self, first: @at, crosses_dashes: true }
  ahead.pass_to_date()
  if not ahead.has_read(any_dashes) { return none }

  var again = Reader { ..self, at: @first, crosses_dashes: true }
  (dates, shift) = try again.phrase()
  if again.at <= ahead.at { return none }
  @at = again.at

  // A date in a year that can't be known has no readings, and so takes its weekday with it.
  first = dates.first() else return (dates, shift)
  readings = @readings_of(first.alone(), shift, sentence, published)
  fits = readings.any(when => when is :day(date) and date.weekday() == weekday.number())
  if fits or readings.is_empty() { (dates, shift) } else { none }
}

// The date without its weekday, or any days that are counted from it.
fn Term.alone(self) -> Term {
  match @meaning {
    :date(day, month, _) => Term { meaning: :date(day, month, none) }
    :bare_date(day, which, _) => Term { meaning: :bare_date(day, which, none) }
    else => self
  }
}

// "Monday to Friday" usually has only its ends. After an opening week it has the days between too,
// though they only have dates within that week.
fn Reader.run_in_opening_week(
  edit self,
  terms: [Term],
  shift: Shift?,
  sentence: Sentence,
) -> (List<Term>, Shift?)? {
  if shift is not none or sentence.periods is not [:week(_), ..] { return none }
  var ahead = copy self
  if terms.is_empty()
      or not terms.all(term => term.meaning is :weekday(_, :unsaid))
      or not ahead.accept_any(range_words)
      or ahead.is_at_placed_weekday() {
    return none
  }

  @at = @first
  run = try @weekday_run()
  if @at <= ahead.at { return none }
  every_day = run.flat_map(span => @listed_days(span).map(days => Term {
    meaning: if days is 0 or days == span.length {
      :weekday(span.weekdays()[days], :unsaid)
    } else {
      :no_readings
    },
    in_span: (span.first, days),
  }))

  (every_day, none)
}
