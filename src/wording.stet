// Words in or before a phrase that leave its dates as they are, but cast doubt on them.
part of phrases

// The reader has just read the whole phrase.
fn Reader.flaws_in_wording(self) -> List<Flaw> {
  var flaws = List<Flaw>()
  if @has_read(["or"]) { flaws.push(:choice_of_days) }
  if @follows(["her"]) and @has_read(["last", "next"]) { flaws.push(:after_her) }
  flaws
}

fn Reader.is_rough_day(self, meaning: Meaning) -> Bool {
  @follows(["about", "around"]) and match meaning {
    :date(_, _, _) | :bare_date(_, _, _) | :date_after_year(_, _, _, _) => true
    // Not in "talk about yesterday's fire".
    :days_away(_) | :weekday(_, _) | :weekday_of_week(_, _) => not @is_at_possessive()
    :weekend(_) | :week(_) | :month(_) | :year(_) => false
  }
}
