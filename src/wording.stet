// Words in or before a phrase that leave its dates as they are, but cast doubt on them.
part of phrases

// The reader has just read the whole phrase.
fn Reader.flaws_in_wording(self, shift: Shift?, is_counted: Bool) -> List<Flaw> {
  var flaws = List<Flaw>()
  if @has_read_choice() { flaws.push(:choice_of_dates) }
  if @follows(["her"]) and @has_read(["last", "next"]) { flaws.push(:after_her) }
  if (shift is not none or is_counted) and @follows_count() { flaws.push(:part_of_length) }
  if is_counted and @may_be_duration() { flaws.push(:after_for) }
  flaws
}

// "Friday afternoon or evening, Jan. 21" offers no choice of dates.
fn Reader.has_read_choice(self) -> Bool {
  if not @has_read(["or"]) { return false }
  var again = Reader { ..self, at: @first }
  while again.at < @at {
    if again.is_at(["or"]) { return true }
    if again.weekday_and_time() is none { again.at += 1 } else { again.pass_to_date() }
  }

  false
}

// The words can't tell "two years and three days ago" from "he was ill two years and three days ago
// he died". "2 1/2 years ago" and "10-15 years ago" aren't read whole either.
fn Reader.follows_count(self) -> Bool {
  var ahead = Reader { ..self, at: @first }
  if ahead.count() is none or ahead.unit() is none { return false }

  var before = @tokens[..@first]
  is_in_figures = @follows(dashes) or @follows(["/"])
  if is_in_figures or @follows(["and", ","]) { before = before[..before.size - 1] }
  match before {
    [.., number] if is_in_figures => number.kind is :number(_) | :number_word(_)
    [.., last] if last.text == "thousand" => true
    [.., count, unit] =>
      unit.kind is :unit(_) and (count.kind is :number(_) | :number_word(_) or count.text == "a")
    else => false
  }
}

fn Reader.is_rough_day(self, meaning: Meaning) -> Bool {
  @follows(["about", "around"]) and match meaning {
    :date(_, _, _) | :bare_date(_, _, _) | :date_after_year(_, _, _, _) => true
    // Not in "talk about yesterday's fire".
    :days_away(_) | :days_away_on(_, _) | :weekday(_, _) | :weekday_of_week(_, _) =>
      not @is_at_possessive()
    :weekday_week(_, _, _) => true
    :weekend(_) | :week(_) | :month(_) | :year(_) | :no_readings => false
  }
}

// In "today or tomorrow" or "Jan. 30, Jan. 31 or Feb. 1", each date is a phrase of its own.
fn mark_choices(edit passages: List<Passage>, lowered: Str) {
  var offered = Set<Size>()  // where each such phrase starts
  for at in reverse 1..passages.size {
    before = passages[at - 1].last_phrase()
    after = passages[at].phrases[0]
    between = tokens.spell_plainly(lowered.slice(before.end, after.start) else continue)
    link = between.trim()
    is_choice = link.trim_prefix(",").trim() is "or" | "or on" | "or in"

    // "May 24, 25, June 1 or 2"
    ends_choice = after.flaws.has(:choice_of_dates) and after.meaning is :date(_, _, none)
    if is_choice or (link == "," and (ends_choice or offered.has(after.start))) {
      offered.extend([passages[at - 1].phrases[0].start, before.start, after.start])
    }
  }

  for edit passage in passages {
    if not passage.phrases.any(phrase => offered.has(phrase.start)) { continue }
    for edit phrase in passage.phrases { phrase.flaws.push_unique(:choice_of_dates) }
  }
}
