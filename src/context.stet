// Makes a phrase of each term that a rule has read, going by the words around it.
part of phrases

// What all the terms of one phrase share. `periods` are those that its sentence may open with.
data Context {
  shift: Shift?,
  lead: Lead,
  tense: Which,
  may_be_past: Bool,
  flaws: List<Flaw>,
  periods: [Period],
}

// The reader has just read the whole phrase, here and below.
fn Reader.context(self, terms: [Term], shift: Shift?, sentence: Sentence) -> Context {
  is_counted = are_counted(terms)
  is_ago = shift is some(length) and length.count < 0
  Context {
    shift,
    lead: @lead,
    // "He died two days before Friday" doesn't say which side of publication the Friday is on.
    tense: if is_counted { :unsaid } else { tense_before(@tokens[..@first]) },
    may_be_past: sentence.may_be_past() and not is_ago,
    flaws: @flaws_in_wording(shift, is_counted),
    periods: sentence.periods,
  }
}

// Whether a term gives no date, since its year can't be known.
fn Context.hides(self, term: Term) -> Bool {
  term.meaning is :month(:of_year(_, :unknown)) | :date(_, :of_year(_, :unknown), _)
    or (@shift is none and @lead.hides(term.meaning))
}

// Fills in whatever a term leaves unsaid. A verb or a lead doesn't reach past a length of time.
fn Context.meaning_of(self, term: Term) -> Meaning {
  placed = if @shift is none { @lead.apply(with_tense(term.meaning, @tense)) } else { term.meaning }
  if @may_be_past { as_maybe_past(placed) } else { placed }
}

// `span` has the earlier dates of the term's span, if it has any.
fn Reader.phrase_of(self, term: Term, context: Context, span: read Passage? = none) -> Phrase {
  var phrase = Phrase {
    start: @tokens[@first].start,
    end: @tokens[@at - 1].end,
    meaning: context.meaning_of(term),
    offset: term.offset,
    shift: context.shift,
    step: term.step,
    flaws: context.flaws,
  }

  // A rough length of time is spread over several dates instead, and no opening reaches one.
  if context.shift is none {
    if @is_rough_day(phrase.meaning) { phrase.flaws.push(:rough_date) }
    phrase.within = reword(Term { ..term, meaning: phrase.meaning }, context.periods, span)
  }

  phrase
}

// What the phrase would be filed under, if it had only this term.
fn Reader.readings_of(
  self,
  term: Term,
  shift: Shift?,
  sentence: Sentence,
  published: Date,
) -> List<When> {
  context = @context([term], shift, sentence)
  if context.hides(term) { return [] }
  usual = @phrase_of(term, context)
  usual.resolve(published).readings
    + usual.within.flat_map(rewording => usual.reworded(rewording).resolve(published).readings)
}
