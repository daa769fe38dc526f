// Spans of dates: "Jan. 10 to the 14th", "Jan. 30-Feb. 2". Where each end has its own month, the
// two are read as separate phrases, and `find` joins them.
part of phrases

const range_words: [Str] = ["-", "–", "to", "through", "thru", "until", "till"]

// After one of these and "from", nothing happened on the days between a span's ends.
const moving_verbs: [Str] = ["moved", "changed", "postponed", "postpone", "deferred", "adjourned"]

// Besides numbers, units and hedges, these may be in "for a full week" or "one more day".
const words_in_lengths: [Str] = [
  "a", "-", "hundred", "and", "for", "by", "another", "few", "several", "more", "full", "whole",
]

// How many words may stand between the verb and "from", as "the date of the fair" does.
const longest_object = 5

fn Reader.is_move(self) -> Bool {
  if not @follows(["from"]) { return false }
  words = without_length(@tokens[..@first - 1]).last_items(longest_object + 2)
  for at in reverse 0..words.size {
    is_verb = moving_verbs.has(words[at].text)
      or (words[at].text == "off" and words.get(at - 1)?.text == "put")
    if is_verb { return is_object(words[at + 1..]) }
  }

  false
}

// Leaves out the end of "postponed one week" or "put off for two or three days".
fn without_length(words: [Token]) -> [Token] {
  before = if words.last()?.text == "," { words[..words.size - 1] } else { words }
  if before.last()?.kind is not :unit(_) { return words }
  last = before.find_last_where(word => not is_part_of_length(word)) else return words[..0]
  words[..last + 1]
}

fn is_part_of_length(token: Token) -> Bool {
  token.kind is :unit(_) | :number(_) | :number_word(_)
    or hedges.has(token.text)
    or words_in_lengths.has(token.text)
}

// Whether these words may only name what was moved, as in "postponed the dance from".
fn is_object(words: [Token]) -> Bool {
  first = words.first() else return true
  if first.text == "it" { return words.size == 1 }
  (determiners.has(first.text) or first.text == "her")
    and words.all(word => word.kind is :word and word.text is not "and" | "but" | "to" | "that")
}

// Reads what stands between the ends of a span, as in "the 28th ult., to the 3rd inst."
fn Reader.accept_range(edit self) -> Bool {
  var ahead = copy self
  if ahead.is_after(["inst", "ult", "prox"]) { _ = ahead.accept(".") }
  _ = ahead.accept(",")
  if ahead.is_at_sentence() or not ahead.accept_any(range_words) { return false }
  @at = ahead.at
  true
}

// Reads the end of "Jan. 10 to the 14th" or "Monday the 10th to Friday the 14th".
fn Reader.closing_day(edit self, previous: Day) -> ListedDay? {
  // "Open from 9 until the 14th of January"
  if @at == @first + 1 and @previous_kind() is :number(_) { return none }
  if not @accept_range() { return none }
  weekday = @weekday_and_time()
  if weekday is not none { @pass_to_date() }
  has_the = @accept("the")
  day = try @day_number()
  if day <= previous or (weekday is none and not has_the) { return none }
  ListedDay { day, weekday, is_joined: true }
}

// If a span runs on from the date that was just read, returns a reader that has read its last date.
fn Reader.past_span(self) -> Reader? {
  if @lead is :span(_) { return none }  // One span doesn't run on into another.
  var ahead = copy self
  if not ahead.accept_range() { return none }
  ahead = Reader {
    ..ahead,
    first: ahead.at,
    lead: :span(SpanStart { is_one_date: true, is_move: @is_move() }),
  }

  if ahead.date_phrase() is some([_, ..]) { ahead } else { none }
}

// Whether the terms that were just read are a span of dates or weekdays, or the first end of one.
fn Reader.begins_span(self, terms: [Term]) -> Bool {
  var ahead = copy self
  last = terms.last() else return false
  terms.any(term => term.is_joined or term.offset != 0)
    or (last.is_date() and @past_span() is not none)
    or (last.meaning is :weekday(_, _) and ahead.closing_weekday() is not none)
}

// Whether a phrase with these terms begins with the last date of the span that leads up to it. In
// "Jan. 10 and 11 to Jan. 17 and 18", or "Jan. 10 to Jan. 17-18", the days between aren't meant.
fn Reader.closes_span(self, passages: [Passage], terms: [Term], shift: Shift?) -> Bool {
  :span(start) = @lead else return false
  if are_counted(terms) { return false }
  if shift is not none and shift != passages[passages.size - 1].phrases[0].shift { return false }
  match terms {
    [only] => only.is_date()
    [first, second, ..] => start.is_one_date and first.is_date() and not second.is_joined
    [] => false
  }
}
