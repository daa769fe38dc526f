// A position among an article's tokens.
part of phrases

// The phrase being read began at token `first`, and `at` is the next token to read.
type Reader {
  tokens: [Token],
  first: Size,
  at: Size,
  lead: Lead = :nothing,
  crosses_dashes: Bool = false,  // between a weekday and its date
}

// Runs a rule, and goes back to where it began if it doesn't match.
fn Reader.attempt<T: Owned>(edit self, rule: fn(edit Reader) -> T?) -> T? {
  began = (@first, @at)
  found = rule(edit self)
  if found is none { (@first, @at) = began }
  found
}

// Reads the next token if it's this word or mark.
fn Reader.accept(edit self, word: Str) -> Bool { @accept_any([word]) }

fn Reader.accept_any(edit self, words: [Str]) -> Bool {
  is_next = @is_at(words)
  if is_next { @at += 1 }
  is_next
}

// Reads all of these words in a row, or none of them.
fn Reader.accept_all(edit self, words: [Str]) -> Bool {
  for offset, word in words {
    if @tokens.get(@at + offset)?.text != word { return false }
  }

  @at += words.size
  true
}

fn Reader.is_at(self, words: [Str]) -> Bool {
  @tokens.get(@at) is some(token) and words.has(token.text)
}

fn Reader.is_at_possessive(self) -> Bool {
  @is_at(["'", "’"]) and @tokens.get(@at + 1)?.text == "s"
}

// A full stop may also belong to a short word, as in "Dec. last".
fn Reader.is_at_sentence(self) -> Bool {
  @is_after(["."]) and @tokens.get(@at)?.is_capitalized == true
}

// Whether one of these words comes just before the phrase.
fn Reader.follows(self, words: [Str]) -> Bool {
  @tokens.get(@first - 1) is some(token) and words.has(token.text)
}

// Whether the phrase, so far, has one of these words.
fn Reader.has_read(self, words: [Str]) -> Bool {
  @tokens[@first..@at].any(token => words.has(token.text))
}

// Whether the token before the next one is one of these words.
fn Reader.is_after(self, words: [Str]) -> Bool {
  @tokens.get(@at - 1) is some(token) and words.has(token.text)
}

// Reads the next token, whatever it is.
fn Reader.next_kind(edit self) -> Kind? {
  kind = (try @tokens.get(@at)).kind
  @at += 1
  kind
}

fn Reader.previous_kind(self) -> Kind { @tokens[@at - 1].kind }

fn Reader.is_at_weekday(self) -> Bool { @tokens.get(@at)?.kind is :weekday(_) }

fn Reader.weekday(edit self) -> Weekday? {
  :weekday(weekday) = (try @tokens.get(@at)).kind else return none
  @at += 1
  weekday
}
