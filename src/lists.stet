// A month, a year or a day with no month needs a word like "in" or "on" before it. In a list such
// as "in March, April and May", that word does for them all.
part of phrases

// Reads what stands between this item and the next, if a list goes on from it.
fn Reader.accept_list_link(edit self, item: Meaning) -> Bool {
  var ahead = copy self
  has_comma = ahead.accept(",")
  has_word = ahead.accept_any(["and", "or"])

  // "In March, June went away" and "He died in March, and June was wet" have no list.
  is_link = if has_word {
    not has_comma or @lead is :list(_) or ahead.is_after(["or"])
  } else {
    has_comma
  }

  link_end = ahead.at
  if not is_link or not ahead.accept_like(item) { return false }
  if not has_word and not (ahead.accept_link() and ahead.accept_like(item)) { return false }
  @at = link_end
  true
}

// Reads another item of the same kind, unless it looks like a name or a count.
fn Reader.accept_like(edit self, item: Meaning) -> Bool {
  match item {
    :month(:named(_, _)) => @month_word() is not none and @tokens.get(@at)?.is_capitalized != true
    :year(:numbered(_)) => @year_name() is :numbered(_) and @is_further_day()
    :bare_date(_, _, none) => @accept_day() and @previous_kind() is :ordinal(_)
    else => false
  }
}

// The rest of "last March and April" is on the same side of publication as its first item.
fn side_of(item: Meaning) -> Which {
  match item {
    :month(:named(_, :last | :past | :by_now)) => :by_now
    :month(:named(_, :next | :coming | :from_now)) => :from_now
    else => :unsaid
  }
}
