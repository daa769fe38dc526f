// Finds the phrases in an article that say when something happened.
//
// Each rule of the grammar reads from a `Reader`, and returns what it read, or none. A rule that
// returns none may have moved its reader, so alternatives are tried through `Reader.attempt`.
import time { Date, Day, Month, YearMonth }
import ./dating { Dating, Flaw, Meaning, MonthName, Offset, Which, YearName }
import ./shifts { Shift, Unit }
import ./spans
import ./tokens { Kind, Token }
import ./when { Weekday, When }

// Reading the words
part reader, vocabulary, punctuation

// The rules for each kind of phrase
part day_phrases, weekday_runs, paired_dates, hours, date_phrases, day_lists, lone_days, date_spans
part lists, given_years, shift_phrases, counted_days, day_or_count, numeral_lists

// How the words around a phrase bear on it
part context, tense, sentences, wording, openings, rereadings

// `start..end` is where the phrase is in the text. `step` is taken last, as the ten days are in
// "ten days after March 4, fifty years ago". `within` has its other meanings, if its sentence opens
// with a period that it may be in.
pub data Phrase {
  start: Size,
  end: Size,
  meaning: Meaning,
  offset: Offset,
  shift: Shift?,
  step: Shift?,
  flaws: List<Flaw>,
  within: List<Rewording> = [],
}

pub fn Phrase.resolve(self, published: Date) -> Dating {
  // Its wording can make a phrase uncertain, and changes nothing else.
  claim if @shift is none and @step is none {
    result.readings == dating.count_from(@meaning, @offset, published).readings
      and result.flaws == dating.count_from(@meaning, @offset, published).flaws + @flaws
  }

  claim if @shift is some(shift) and @step is none {
    result.readings == shift.resolve(@meaning, @offset, published).readings
      and result.flaws == shift.resolve(@meaning, @offset, published).flaws + @flaws
  }

  // A step is taken from whatever the phrase would mean without it.
  claim if @shift is none and @step is some(step) {
    stepped = step.apply(dating.count_from(@meaning, @offset, published))
    result.readings == stepped.readings and result.flaws == stepped.flaws + @flaws
  }

  claim if @shift is some(shift) and @step is some(step) {
    stepped = step.apply(shift.resolve(@meaning, @offset, published))
    result.readings == stepped.readings and result.flaws == stepped.flaws + @flaws
  }

  claim if not @flaws.is_empty() { result.is_uncertain() }

  // However it's shifted, a phrase that names no day never gives one.
  claim if @meaning is :week(_) | :month(_) | :year(_) {
    every when in result.readings { when is not :day(_) }
  }

  named = if @shift is some(shift) {
    shift.resolve(@meaning, @offset, published)
  } else {
    dating.count_from(@meaning, @offset, published)
  }

  dated = if @step is some(step) { step.apply(named) } else { named }
  Dating { ..dated, flaws: dated.flaws + @flaws }
}

// One phrase, or the dates of a span in order. A move, as in "postponed from", has only its ends.
pub data Passage { phrases: List<Phrase>, is_move: Bool } where not phrases.is_empty()

fn Passage.last_phrase(self) -> read Phrase { @phrases[@phrases.size - 1] }

fn Passage.run_on_to(edit self, take phrase: Phrase) {
  if @is_move { @phrases.truncate(1) }
  @phrases.push(phrase)
}

// The same words, as they're read within each period that their sentence may open with.
pub fn Passage.within(self) -> List<Passage> {
  List.filled_by(@phrases[0].within.size, at => Passage {
    ..self,
    phrases: @phrases.map(phrase => {
      rewording = phrase.within.get(at) else return phrase
      phrase.reworded(rewording)
    }),
  })
}

// Returns a dating for each day of a span. If it's none, there are only the phrases' own dates.
pub fn Passage.days(self, published: Date) -> List<Dating>? {
  claim if result is some(days) { @phrases.size >= 2 and days.size >= 2 }

  // Its days are those between its first and last dates, once any "a year ago" has moved them.
  claim if @phrases is [first, .., last] {
    closing = Phrase { ..last, shift: first.shift, flaws: [] }.resolve(published)
    result == spans.days(first.resolve(published), first.meaning, last.meaning, closing)
  }

  [first, .., last] = @phrases else return none

  // One year may have a leap day that another lacks, so "a year ago" moves the ends, and not the
  // days between them.
  closing = Phrase { ..last, shift: first.shift, flaws: [] }.resolve(published)
  spans.days(first.resolve(published), first.meaning, last.meaning, closing)
}

// Dates the last phrase of a span that has only its ends, if the first bears on it. That's so if it
// loses its year-earlier reading, or if only the first is given a year. The words can't tell "idle
// from Dec. 30, 1901, to March 2" from "served from Jan. 10, 1902, to January 3", so that's both
// the first such day after the start and the usual one.
pub fn Passage.far_end(self, published: Date) -> Dating? {
  // No usual reading is lost, other than that one, and it's uncertain if it has any other.
  claim if result is some(end) {
    @phrases is [first, .., last] and last.shift is none and {
      meaning = @without_year_earlier(first.resolve(published), published) else last.meaning
      usual = dating.count_from(meaning, last.offset, published)
      (every when in usual.readings { end.readings.has(when) })
        and (end.readings == usual.readings or (first.has_year() and end.is_uncertain()))
    }
  }

  [first, .., last] = @phrases else return none
  if last.shift is not none { return none }
  beginning = first.resolve(published)
  narrowed = @without_year_earlier(beginning, published)
  following = if first.has_year() { spans.far_end(beginning, last.meaning) } else { none }
  if narrowed is none and following is none { return none }

  usual = dating.count_from(narrowed else last.meaning, last.offset, published)
  end = if following is some(given) { dating.either(given, usual, :after_year) } else { usual }
  Dating { ..end, flaws: end.flaws + last.flaws }
}

// After words of the past, "March 4" may be a year earlier too, but a span doesn't end before it
// begins. Returns what its last date means without that reading, or none if it loses nothing.
fn Passage.without_year_earlier(self, beginning: Dating, published: Date) -> Meaning? {
  // A date can be moved to an earlier one.
  claim if @is_move { result is none }

  last = @phrases[@phrases.size - 1]
  :date(day, :named(month, :maybe_past), weekday) = last.meaning else return none
  if @is_move { return none }

  either_year = dating.resolve(:date(day, :named(month, :maybe_past), none), published)
  [earlier, _] = either_year.readings else return none
  begins = try beginning.readings.map(when => when.first_day()).min()
  if earlier.last_day() < begins { :date(day, :named(month, :coming), weekday) } else { none }
}

// One of the dates that a rule has read. If it's joined, a span runs on to it from the one before.
data Term {
  meaning: Meaning,
  offset: Offset = 0,
  step: Shift? = none,
  is_joined: Bool = false,
  in_span: (Weekday, Offset)? = none,  // how far it is from its span's first weekday
}

fn terms_of(meanings: [Meaning]) -> List<Term> { meanings.map(meaning => Term { meaning }) }

fn Term.is_date(self) -> Bool {
  @offset == 0 and @meaning is :date(_, _, _) | :bare_date(_, _, _)
}

// How the phrase just before bears on this one.
type Lead =
  | nothing
  | span(SpanStart)  // "Jan. 30 to"
  | year(YearName)   // "in 1851, on"
  | other_year       // "the following year on"
  | list(Meaning)    // "in March and"

// What's known of a span once its first date has been read.
data SpanStart { is_one_date: Bool, is_move: Bool }

// Returns the passages in order. Words that name several dates, such as "next Friday and Saturday",
// give a phrase for each.
pub fn find(text: Str, published: Date) -> List<Passage> {
  lowered = text.lower_ascii()
  var all = tokens.split(text, lowered, vocabulary)
  respell_long_dashes(edit all)
  respell_ands(edit all)
  var passages = List<Passage>(), at = 0, lead: Lead = :nothing, sentence = Sentence {}
  while at < all.size {
    var reader = Reader { tokens: all, first: at, at, lead }
    lead = :nothing
    if may_begin_phrase(all[at]) {
      lead = reader.read_on(edit passages, edit sentence, published) else :nothing
    }

    at = max(reader.at, at + 1)
  }

  mark_choices(edit passages, lowered)
  passages
}

// Adds the phrase that begins here, if one does, and returns how it bears on what comes next.
fn Reader.read_on(
  edit self,
  edit passages: List<Passage>,
  edit sentence: Sentence,
  published: Date,
) -> Lead? {
  (terms, shift) =
    @whole_phrase(edit sentence, published) else return @pass_other_year(edit sentence)
  context = @context(terms, shift, sentence)
  @add_phrases(edit passages, terms, context)
  ends_with_date = terms.last() is some(last) and not context.hides(last)
  if not ends_with_date { return @stay_in_other_year() }

  sentence.pass_phrase(self, passages[passages.size - 1].last_phrase(), published)
  @attempt((edit r) => r.lead_from(passages, terms))
}

// Most of an article's words are ones that no rule looks for, and trying every rule on each is
// slow.
fn may_begin_phrase(token: Token) -> Bool {
  token.kind is not :word | :mark or known_words.has(token.text)
}

// Adds a phrase for each term that gives a date. The reader has just read them all.
fn Reader.add_phrases(self, edit passages: List<Passage>, terms: [Term], context: Context) {
  require @first < @tokens.size and 0 < @at <= @tokens.size

  // A phrase's place in the text is that of the words that it was read from.
  claim every passage in passages {
    every phrase in passage.phrases {
      (phrase.start == @tokens[@first].start and phrase.end == @tokens[@at - 1].end)
        or any earlier in old passages { earlier.phrases.has(phrase) }
    }
  }

  for at, term in terms {
    if context.hides(term) { continue }
    is_joined = if at == 0 {
      @closes_span(passages, terms, context.shift)
    } else {
      term.is_joined and not context.hides(terms[at - 1])
    }

    if is_joined {
      edit span = passages[passages.size - 1]
      phrase = @phrase_of(term, context, span)
      span.run_on_to(phrase)
    } else {
      passages.push(Passage { phrases: [@phrase_of(term, context)], is_move: @is_move() })
    }
  }
}

// Reads any words that tie the phrase that was just added to the next one.
fn Reader.lead_from(edit self, passages: [Passage], terms: [Term]) -> Lead? {
  passage = passages[passages.size - 1]
  phrase = passage.last_phrase()
  if @accept("on") or @accept_all([",", "on"]) { return :year(try phrase.year()) }
  if phrase.shift is none and @accept_list_link(phrase.meaning) { return :list(phrase.meaning) }

  can_begin_span = passage.phrases.size == 1 and terms[terms.size - 1].is_date()
  if not can_begin_span or not @accept_range() { return none }
  :span(SpanStart { is_one_date: terms.size == 1, is_move: @is_move() })
}

fn Reader.phrase(edit self) -> (List<Term>, Shift?)? {
  @attempt((edit r) => r.counted_days()) else @uncounted_phrase()
}

fn Reader.uncounted_phrase(edit self) -> (List<Term>, Shift?)? {
  if @attempt((edit r) => r.shifted_phrase()) is some((terms, shift)) { return (terms, shift) }

  terms = try @plain_phrase()
  if @attempt((edit r) => r.shift_after(terms)) is some((anchor, shift)) { return (anchor, shift) }

  (terms, none)
}

// Returns an empty list for words that look like a date and aren't one, so that they're passed
// over whole.
fn Reader.plain_phrase(edit self) -> List<Term>? {
  if @attempt((edit r) => r.nearby_phrase()) is some(day) { return terms_of([day]) }
  if @attempt((edit r) => r.month_before_count()) is some(month) { return terms_of([month]) }
  if @attempt((edit r) => r.date_phrase()) is some(dates) { return dates }
  if @attempt((edit r) => r.weekday_phrase()) is some(weekdays) { return weekdays }
  if @attempt((edit r) => r.week_phrase()) is some(week) { return week }
  if @attempt((edit r) => r.days_after_month()) is some(dates) { return dates }
  if @attempt((edit r) => r.month_phrase()) is some(month) { return terms_of([month]) }
  terms_of([try @attempt((edit r) => r.year_phrase())])
}
