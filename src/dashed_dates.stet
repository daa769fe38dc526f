// A dash may lead to a weekday's own date or to something else, so in "Friday - Jan. 21" the two
// only go together if the 21st can be a Friday.
part of phrases

// The reader has just read `terms`. If they end with such a weekday, it reads the phrase again,
// with the date.
fn Reader.date_across_dash(
  edit self,
  terms: [Term],
  sentence: Sentence,
  published: Date,
) -> (List<Term>, Shift?)? {
  :weekday(weekday, _) = (try terms.last()).meaning else return none
  var ahead = Reader { ..self, first: @at, crosses_dashes: true }
  ahead.pass_to_date()
  if not ahead.has_read(any_dashes) { return none }

  var again = Reader { ..self, at: @first, crosses_dashes: true }
  (dates, shift) = try again.phrase()
  if again.at <= ahead.at { return none }
  @at = again.at

  // A date in a year that can't be known has no readings, and so takes its weekday with it.
  first = dates.first() else return (dates, shift)
  readings = @readings_of(first.alone(), shift, sentence, published)
  fits = readings.any(when => when is :day(date) and date.weekday() == weekday.number())
  if fits or readings.is_empty() { (dates, shift) } else { none }
}

// The date without its weekday, or any days that are counted from it.
fn Term.alone(self) -> Term {
  match @meaning {
    :date(day, month, _) => Term { meaning: :date(day, month, none) }
    :bare_date(day, which, _) => Term { meaning: :bare_date(day, which, none) }
    else => self
  }
}
