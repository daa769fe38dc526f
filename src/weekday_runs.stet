// Several weekdays in a row: "Monday, Tuesday and Wednesday", "Monday to Friday of last week".
part of phrases

const plural_times: [Str] = ["mornings", "forenoons", "noons", "afternoons", "evenings", "nights"]

// One weekday, or several in a row. "Monday to Wednesday" has a length of two.
data Span { first: Weekday, last: Weekday, length: Length = 0 }
type Length = Int where 0 <= it <= 7

fn Span.ends(self) -> Size {
  if @length == 0 { 1 } else { 2 }
}

fn Span.weekdays(self) -> List<Weekday> {
  List.filled_by(@length + 1, days => Weekday.all[(Int(@first) + days) % 7])
}

// Reads "Friday", or a list of weekdays that ends with "and" or "or".
fn Reader.weekdays(edit self) -> List<Weekday>? { @list_of((edit r) => r.weekday_and_time()) }

// The same, but any of them may be a span.
fn Reader.weekday_run(edit self) -> List<Span>? {
  if not @is_at_weekday() { return none }
  if @is_inside_run() { [try @span()] } else { @list_of((edit r) => r.span()) }
}

// The same, or else a list with only commas. That's only a list if a week or dates follow it.
fn Reader.loose_run(edit self) -> List<Span>? {
  is_inside = @is_at_weekday() and @is_inside_run()
  var run = try @weekday_run()
  if is_inside or run.size > 1 { return run }
  while @attempt((edit r) => if r.accept(",") { r.span() } else { none }) is some(span) {
    run.push(span)
    _ = @accept_any(plural_times)
  }

  run
}

// Reads "Tuesday of last week", or the same with a list or a span in place of "Tuesday".
fn Reader.weekdays_of_week(edit self) -> List<Term>? {
  run = try @loose_run()
  weeks = try @week_after_weekday()
  run.flat_map(span => @count_back(span, :weekday_of_week(span.last, weeks)))
}

// Reads "Tuesday of that week", which is counted from some other event.
fn Reader.weekdays_of_other_week(edit self) -> List<Span>? {
  run = try @loose_run()
  if @accept_any(["of", "in"]) and @accept_other("week") { run } else { none }
}

// Reads the span in "last Monday to Wednesday" or "will be held from Monday to Friday". With no
// such words before it, its ends are left to be read by themselves.
fn Reader.spans_after_words(edit self, leading: Which) -> List<Term>? {
  var run = try @weekday_run()
  if @has_read_sunday_school() { _ = run.pop() }
  if run.all(span => span.length == 0) or @follows(determiners) { return none }

  var which = leading
  if which is :unsaid {
    tense = tense_before(@tokens[..if @follows(["from"]) { @first - 1 } else { @first }])
    if tense is :unsaid { return none }
    which = @attempt((edit r) => r.trailing_which("week")) else tense
  }

  run.flat_map(span => if which is :last | :past | :by_now {
    @count_back(span, :weekday(span.last, which))
  } else {
    @count_forward(span, :weekday(span.first, which))
  })
}

// These two give the days of a span, from what one of its ends means.
fn Reader.count_back(self, span: Span, last: Meaning) -> List<Term> {
  @listed_days(span)
    .map(days => Term { meaning: last, offset: days - span.length, in_span: (span.first, days) })
}

fn Reader.count_forward(self, span: Span, first: Meaning) -> List<Term> {
  @listed_days(span).map(days => Term { meaning: first, offset: days })
}

// Returns how far each day that's to be listed is from the first.
fn Reader.listed_days(self, span: Span) -> List<Int> {
  if @is_move() and span.length > 0 { return [0, span.length] }
  List.filled_by(span.length + 1, days => days)
}

fn Reader.span(edit self) -> Span? {
  first = try @weekday_and_time()
  first_time = @time_just_read()
  last = @attempt((edit r) => r.closing_weekday()) else return Span { first, last: first }

  // "Saturday noon until Saturday night"
  is_one_day =
    first == last and first_time is some(from) and @time_just_read() is some(to) and from < to
  _ = @accept_any(plural_times)
  Span { first, last, length: if is_one_day { 0 } else { first.days_until(last) } }
}

// Nothing is spanned in "went Friday to Saturday's game" or "went Friday to Sunday school".
fn Reader.closing_weekday(edit self) -> Weekday? {
  if not @accept_any(range_words) { return none }
  weekday = try @weekday_and_time()
  if @is_at_possessive() or @has_read_sunday_school() { none } else { weekday }
}

fn Reader.has_read_sunday_school(self) -> Bool {
  @is_after(["sunday"]) and @is_at(["school", "schools"])
}

// Returns its place in `times_of_day`, which are in order.
fn Reader.time_just_read(self) -> Size? { times_of_day.find(@tokens[@at - 1].text) }

fn Reader.weekday_and_time(edit self) -> Weekday? {
  weekday = try @weekday()
  _ = @accept_any(times_of_day)
  weekday
}

fn Reader.list_of<T: Owned>(edit self, item: fn(edit Reader) -> T?) -> List<T>? {
  is_unending = @is_after_listed_weekday()
  var items: List<T> = [try item(edit self)]
  if is_unending { return items }
  while @attempt((edit r) => r.further_items(item)) is some(more) { items.append(more) }
  items
}

// Reads on as far as the item after the next "and" or "or".
fn Reader.further_items<T: Owned>(edit self, item: fn(edit Reader) -> T?) -> List<T>? {
  var more = List<T>()
  _ = @accept_any(plural_times)
  loop {
    has_comma = @accept(",")
    has_and = @accept("and")
    is_last = has_and or @accept("or")
    if not (has_comma or is_last) { return none }
    more.push(try item(edit self))
    _ = @accept_any(plural_times)

    // "He died Monday, and Friday the funeral will be held" has two clauses, and no list.
    if has_comma and has_and and more.size == 1 and not @ends_sentence() { return none }
    if is_last { return more }
  }
}

// Whether the sentence has nothing more to say, except perhaps which week.
fn Reader.ends_sentence(self) -> Bool {
  var ahead = copy self
  _ = ahead.attempt((edit r) => r.week_after_weekday())
  ahead.at == @tokens.size or ahead.is_at([".", "\n"])
}

// If a weekday and a comma come just before, the search for an "and" has already failed from there.
// Searching again from each weekday of a long timetable would take quadratic time.
fn Reader.is_after_listed_weekday(self) -> Bool {
  @is_after([","]) and ends_with_weekday(@tokens[..@at - 1])
}

// The same goes for the last weekday of a span.
fn Reader.is_inside_run(self) -> Bool {
  (@is_after([","]) or @is_after(range_words)) and ends_with_weekday(@tokens[..@at - 1])
}

fn ends_with_weekday(before: [Token]) -> Bool {
  match before {
    [.., day] if day.kind is :weekday(_) => true
    [.., day, part] if day.kind is :weekday(_) =>
      times_of_day.has(part.text) or plural_times.has(part.text)
    else => false
  }
}
