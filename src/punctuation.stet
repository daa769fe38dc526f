// Marks that stand for "and" are respelled before any phrase is read, so that every rule takes
// "Friday & Saturday" and "Jan. 16-17-18" just as it takes a list in words.
part of phrases

const dashes: [Str] = ["-", "–"]
const any_dashes: [Str] = ["-", "–", "—"]

// An em dash or "--" also ends a dateline, so it's only one of `dashes` before a day's number.
fn respell_long_dashes(edit all: List<Token>) {
  for at in 0..all.size {
    if all[at].kind is not :mark { continue }
    is_double =
      all[at].text == "-" and all.get(at + 1)?.text == "-" and all[at].end == all[at + 1].start
    last = if is_double { at + 1 } else { at }
    if not is_double and all[at].text != "—" { continue }

    // The date before it has a number too, though words may follow that, as in "the 3rd of March".
    if all[..at].last_items(4).any(token => token.kind.is_numeric())
        and begins_with_day(all[last + 1..]) {
      all[last] = Token { ..all[last], text: "" }
      all[at] = Token { ..all[at], text: "–", end: all[last].end }
    }
  }

  all.retain(token => token.text != "")
}

// Not "14 men", "14 years ago", "8 p.m.", or a sentence such as "The 14th is set".
fn begins_with_day(after: [Token]) -> Bool {
  var ahead = Reader { tokens: after, first: 0, at: 0 }
  if ahead.hour() is :surely_hour { return false }
  match after {
    [the, day, ..] if the.text == "the" => not the.is_capitalized and day.kind is :ordinal(1..=31)
    [_, noun, ..]
      if noun.kind is :unit(_) or counted_things.has(noun.text) or rate_words.has(noun.text) =>
        false
    [day, ..] => day.kind is :number(1..=31) | :ordinal(1..=31)
    [] => false
  }
}

fn respell_ands(edit all: List<Token>) {
  for at in marks_for_and(all) { all[at] = Token { ..all[at], text: "and", kind: :word } }
}

fn marks_for_and(all: [Token]) -> List<Size> {
  var marks = List<Size>(), at = 0
  while at < all.size {
    var reader = Reader { tokens: all, first: at, at }
    if all[at].kind is :mark {
      if reader.is_at_ampersand_in_list() { marks.push(at) }
    } else if all[at].kind is not :word and reader.dashed_list() is some(found) {
      marks.append(found)
    } else {
      reader.at = at
    }

    at = max(reader.at, at + 1)
  }

  marks
}

fn Reader.is_at_ampersand_in_list(self) -> Bool {
  if not @is_at(["&"]) { return false }
  var before = @tokens[..@at], ahead = Reader { ..self, at: @at + 1 }
  if @is_after([","]) { before = @tokens[..@at - 1] }
  (ends_with_weekday(before) or (before.last() is some(token) and is_part_of_date(token)))
    and (ahead.weekday() is not none or ahead.listed_date() is not none)
}

// Reads three or more weekdays, or dates, with dashes between them, and returns where those are.
fn Reader.dashed_list(edit self) -> List<Size>? {
  @attempt((edit r) => r.dashes_between((edit s) => s.weekday_and_time()))
    else @attempt((edit r) => r.dashes_between((edit s) => s.listed_day()))
}

fn Reader.dashes_between<T: Owned>(edit self, item: fn(edit Reader) -> T?) -> List<Size>? {
  _ = try item(edit self)
  var found = List<Size>()
  while @is_at(dashes) {
    dash = @at
    _ = @attempt((edit r) => if r.accept_any(dashes) { item(edit r) } else { none }) else break

    // The second dash in "Jan. 10-14 - 25 cents" is of another kind.
    if found.first() is some(first) and @is_spaced(first) != @is_spaced(dash) { break }
    found.push(dash)
  }

  if found.size > 1 { found } else { none }
}

fn Reader.is_spaced(self, at: Size) -> Bool { @tokens[at - 1].end < @tokens[at].start }
