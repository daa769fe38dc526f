// Spans of dates: "Jan. 10 to the 14th", "Jan. 30-Feb. 2". Where each end has its own month, the
// two are read as separate phrases, and `find` joins them.
part of phrases

const range_words: [Str] = ["-", "–", "to", "through", "thru", "until", "till"]

// After one of these and "from", nothing happened on the days between a span's ends.
const moving_verbs: [Str] = ["moved", "changed", "postponed"]

fn Reader.is_move(self) -> Bool {
  @tokens[..@first] is [.., verb, from] and from.text == "from" and moving_verbs.has(verb.text)
}

// Reads what stands between the ends of a span, as in "the 28th ult., to the 3rd inst."
fn Reader.accept_range(edit self) -> Bool {
  var ahead = copy self
  if ahead.is_after(["inst", "ult", "prox"]) { _ = ahead.accept(".") }
  _ = ahead.accept(",")
  begins_sentence = ahead.is_after(["."]) and @tokens.get(ahead.at)?.is_capitalized == true
  if begins_sentence or not ahead.accept_any(range_words) { return false }
  @at = ahead.at
  true
}

// Reads the end of "Jan. 10 to the 14th" or "Monday the 10th to Friday the 14th".
fn Reader.closing_day(edit self, previous: Day) -> ListedDay? {
  // "Open from 9 until the 14th of January"
  if @at == @first + 1 and @previous_kind() is :number(_) { return none }
  if not @accept_range() { return none }
  weekday = @weekday_and_time()
  if weekday is not none { _ = @accept(",") }
  has_the = @accept("the")
  day = try @day_number()
  if day <= previous or (weekday is none and not has_the) { return none }
  ListedDay { day, weekday, is_joined: true }
}

// If a span runs on from the date that was just read, returns a reader that has read its last date.
fn Reader.past_span(self) -> Reader? {
  if @lead is :span(_) { return none }  // One span doesn't run on into another.
  var ahead = copy self
  if not ahead.accept_range() { return none }
  ahead = Reader {
    ..ahead,
    first: ahead.at,
    lead: :span(Opening { is_one_date: true, is_move: @is_move() }),
  }

  if ahead.date_phrase() is some([_, ..]) { ahead } else { none }
}

// Whether a phrase with these terms begins with the last date of the span that leads up to it. In
// "Jan. 10 and 11 to Jan. 17 and 18", or "Jan. 10 to Jan. 17-18", the days between aren't meant.
fn Lead.is_closed_by(self, terms: [Term]) -> Bool {
  self is :span(opening) and match terms {
    [only] => only.is_date()
    [first, second, ..] => opening.is_one_date and first.is_date() and not second.is_joined
    [] => false
  }
}
