// Phrases that count a length of time: "three days ago", "a week from Friday".
part of phrases

const hedges: [Str] = ["about", "some", "nearly", "almost", "around", "over", "than", "or", "to"]

// Reads a number in figures or in words, such as "a", "twenty-five" or "one hundred and ten".
fn Reader.count(edit self) -> i16? {
  var count: Int = if @accept("a") { 1 } else { try @simple_count() }
  if count < 100 and @accept("hundred") {
    count *= 100
    count += @attempt((edit r) => {
      _ = r.accept("and")
      r.simple_count().map(rest => Int(rest))
    }) else 0
  }

  i16.of(count)
}

// Reads any number in figures, or one below a hundred in words.
fn Reader.simple_count(edit self) -> i16? {
  match try @next_kind() {
    :number(number) => i16.of(number)
    :number_word(tens) if tens >= 20 => {
      ones = @attempt((edit r) => {
        _ = r.accept("-")
        if r.next_kind() is :number_word(number) and number < 10 { number } else { none }
      })

      i16.of(tens + (ones else 0))
    }
    :number_word(number) => i16.of(number)
    else => none
  }
}

fn Reader.unit(edit self) -> Unit? {
  :unit(unit) = try @next_kind() else return none
  unit
}

fn Reader.shifted_phrase(edit self) -> (List<Term>, Shift)? {
  count = try @count()
  unit = try @unit()
  if count == 0 or @follows(["half"]) { return none }
  is_rough = @follows(hedges)

  if @accept("ago") {
    anchor = @attempt((edit r) => r.anchor(unit, :by_now, is_optional: true))
    return (anchor else terms_of([present(unit)]), Shift { count: -count, unit, is_rough })
  }

  // "For a week from Monday" begins on Monday.
  if @follows(["for"]) { return none }
  shift = Shift { count, unit, is_rough }
  if @accept("hence") or @accept_all(["from", "now"]) { return (terms_of([present(unit)]), shift) }
  if @accept("from") { (try @anchor(unit, :from_now, is_optional: false), shift) } else { none }
}

// What a shift counts from if the phrase doesn't say. It's as vague as the unit.
table present(unit: Unit) -> Meaning {
  :day                => :days_away(0)
  :week or :fortnight => :week(0)
  :month              => :month(:away(0))
  :year               => :year(:away(0))
}

// Reads what a shift counts from. That has to be finer than the unit, because in "two days ago on
// Tuesday" or "ten years ago in 1917" it only says the same thing again.
fn Reader.anchor(edit self, unit: Unit, side: Which, is_optional: Bool) -> List<Term>? {
  if unit is :day and is_optional { return none }
  _ = @accept_any(["on", "in"])
  @first = @at
  terms = try @plain_phrase()
  is_finer = match (try terms.first()).meaning {
    :days_away(_) | :weekday(_, _) | :weekend(_) => true
    :week(_) => unit.months > 0
    :month(:away(_) | :named(_, _)) => unit is :year
    :date(_, :away(_) | :named(_, _), none) => unit is :year or not is_optional
    else => false
  }

  if not is_finer { return none }
  if unit.months > 0 { return terms }
  terms.map(term => Term { ..term, meaning: with_tense(term.meaning, side) })
}
