// Lists of numbers of one kind, such as "the 3rd and 4th" or "5 and 10", which may be days or
// counts.
part of phrases

// If a list of numbers of one kind comes next, returns a reader that's at its last number.
fn Reader.at_last_in_list(self, is_after_month: Bool) -> Reader? {
  var ahead = copy self, last: Reader? = none, commas = 0, each_has_the = false, has_ended = false
  kind = try ahead.numeral()
  for _ in 1..most_days_in_year {
    has_comma = ahead.accept(",")
    has_word = ahead.accept_any(["and", "&", "or"])
    is_range = not (has_comma or has_word) and ahead.accept_any(range_words)
    is_new_clause = has_comma and (has_ended or (commas == 0 and ahead.is_after(["and", "&"])))
    if is_new_clause and not ahead.is_after(["or"]) { break }
    if not (has_comma or has_word or is_range) { break }

    // Not in "went on the 3rd to the 5th floor" or "on the 3rd, the 4th and 5th grades sang".
    has_the = ahead.accept("the")
    if (has_the and is_range and not is_after_month) or (each_has_the and not has_the) { break }
    item = ahead.at
    if ahead.numeral() != kind { break }

    // One comma is weak evidence.
    if has_word or is_range or commas > 0 { last = Reader { ..self, at: item } }
    if has_comma { commas += 1 }
    if has_comma and has_the and not has_word { each_has_the = true }
    has_ended = has_word
  }

  last
}

type Numeral = figures | ordinal | ordinal_word

// Reads a number that's written as a day's could be, however large it is.
fn Reader.numeral(edit self) -> Numeral? {
  if @tokens.get(@at)?.kind is :number_word(20..=90) {
    @at += 1
    _ = @accept("-")
  }

  match try @next_kind() {
    :number(_) => :figures
    :ordinal(_) => :ordinal
    :ordinal_word(_) => :ordinal_word
    else => none
  }
}
