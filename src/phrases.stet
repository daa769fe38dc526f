// Finds the phrases in an article that say when something happened.
//
// Each rule of the grammar reads from a `Reader`, and returns what it read, or none. A rule that
// returns none may have moved its reader, so alternatives are tried through `Reader.attempt`.
import time { Date, Day, Month }
import ./dating { Dating, DaysBefore, Flaw, Meaning, MonthName, Which, YearName }
import ./shifts { Shift, Unit }
import ./tokens { Kind, Token }
import ./when { Weekday }

part reader
part punctuation
part day_phrases
part weekday_runs
part date_phrases
part given_years
part shift_phrases
part tense
part wording

// `start..end` is where the phrase is in the text.
pub data Phrase { start: Size, end: Size, meaning: Meaning, shift: Shift?, flaws: List<Flaw> }

pub fn Phrase.resolve(self, published: Date) -> Dating {
  // Its wording can make a phrase uncertain, and changes nothing else.
  claim if @shift is none {
    result.readings == dating.resolve(@meaning, published).readings
      and result.flaws == dating.resolve(@meaning, published).flaws + @flaws
  }

  claim if not @flaws.is_empty() { result.is_uncertain() }

  // However it's shifted, a phrase that names no day never gives one.
  claim if @meaning is :week(_) | :month(_) | :year(_) {
    every when in result.readings { when is not :day(_) }
  }

  base = dating.resolve(@meaning, published)
  dated = if @shift is some(shift) { shift.apply(base) } else { base }
  Dating { ..dated, flaws: dated.flaws + @flaws }
}

// Returns the phrases in order. Words that name several dates, such as "next Friday and Saturday",
// give a phrase for each.
pub fn find(text: Str) -> List<Phrase> {
  lowered = text.lower_ascii()
  var all = tokens.split(text, lowered)
  respell_ands(edit all)
  var phrases = List<Phrase>(), at = 0
  while at < all.size {
    var reader = Reader { tokens: all, first: at, at }
    (meanings, shift) = reader.phrase() else {
      at += 1
      continue
    }

    (start, end) = (all[at].start, all[reader.at - 1].end)
    tense = tense_before(all[..at])
    whole = Reader { ..reader, first: at }
    shared_flaws = whole.flaws_in_wording()
    for said in meanings {
      if said is :month(:of_year(_, :unknown)) | :date(_, :of_year(_, :unknown), _) { continue }
      meaning = if shift is none { with_tense(said, tense) } else { said }

      // A rough length of time is spread over several dates instead.
      var flaws = copy shared_flaws
      if shift is none and whole.is_rough_day(meaning) { flaws.push(:rough_date) }
      phrases.push(Phrase { start, end, meaning, shift, flaws })
    }

    at = reader.at
  }

  phrases
}

fn Reader.phrase(edit self) -> (List<Meaning>, Shift?)? {
  if @attempt((edit r) => r.shifted_phrase()) is some((meanings, shift)) {
    return (meanings, shift)
  }

  (try @plain_phrase(), none)
}

// Returns an empty list for words that look like a date and aren't one, so that they're passed
// over whole.
fn Reader.plain_phrase(edit self) -> List<Meaning>? {
  if @attempt((edit r) => r.nearby_day()) is some(days) { return [:days_away(days)] }
  if @attempt((edit r) => r.month_before_count()) is some(month) { return [month] }
  if @attempt((edit r) => r.date_phrase()) is some(dates) { return dates }
  if @attempt((edit r) => r.weekday_phrase()) is some(weekdays) { return weekdays }
  if @attempt((edit r) => r.week_phrase()) is some(week) { return week }
  if @attempt((edit r) => r.month_phrase()) is some(month) { return [month] }
  [try @attempt((edit r) => r.year_phrase())]
}
