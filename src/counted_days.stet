// Days that are counted from another: "two days before yesterday", "the night before last Tuesday".
part of phrases

fn Reader.counted_days(edit self) -> (List<Term>, Shift?)? {
  length = try (@attempt((edit r) => r.the_day_or_night()) else @length())
  if length.unit.months > 0 or @is_rate() or not @accept_any(["before", "after"]) { return none }
  count = if @is_after(["before"]) { -length.count } else { length.count }
  step = Shift { count, unit: length.unit, is_rough: length.is_rough and not @follows_plain_to() }
  may_be_duration = @may_be_duration()

  @first = @at
  (terms, shift) = try @uncounted_phrase()
  if terms.is_empty() or not terms.all(term => term.is_day()) { return none }

  // "Two days after Monday's fire" is about the fire.
  var ahead = copy self
  _ = ahead.accept_any(times_of_day)
  if ahead.is_at_possessive() { return none }

  // "From two days before Jan. 10 to 14" still ends on the 14th.
  counted = terms.map(term => if term.is_joined { term } else { Term { ..term, step } })
  (if may_be_duration { terms + counted } else { counted }, shift)
}

fn Reader.the_day_or_night(edit self) -> Shift? {
  // "The day before yesterday" is a day by itself, which other phrases can count from.
  var ahead = copy self
  if ahead.nearby_day() is not none { return none }

  has_the = @accept("the")
  is_one_day = @accept_any(["day", "night"]) and (has_the or @is_at_before_last())
  if is_one_day { Shift { count: 1, unit: :day } } else { none }
}

fn Reader.is_at_before_last(self) -> Bool {
  var ahead = copy self
  ahead.accept_all(["before", "last"])
}

// The "to" in "two to three days after" makes the count rough, but not that in "put off to".
fn Reader.follows_plain_to(self) -> Bool {
  is_after_number = @tokens.get(@first - 2)?.kind is :number(_) | :number_word(_)
  @follows(["to"]) and (not is_after_number or @lead is :span(_))
}

// The words can't tell "set for ten days after Jan. 3" from "shut for ten days after Jan. 3".
fn Reader.may_be_duration(self) -> Bool { @follows(["for"]) and @tokens[@first].text != "the" }

fn Term.is_day(self) -> Bool {
  @offset == 0 and @meaning is not :weekend(_) | :week(_) | :month(_) | :year(_)
}

fn are_counted(terms: [Term]) -> Bool { terms.any(term => term.step is not none) }
