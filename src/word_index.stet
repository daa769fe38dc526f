// Finds the stories that have certain words, quickly enough to do it at each key.
import unicode
import ./tokens { spell_plainly, word_end }

// For each word, the stories that have it, in rising order.
pub type WordIndex { postings: Map<Text, List<u32>>, pub readonly story_count: Size }

pub fn WordIndex.new() -> WordIndex { WordIndex { postings: Map(), story_count: 0 } }

// Stories are numbered from 0, in the order in which they're added. `broken_words` has, whole, the
// words that `text` has only in parts.
pub fn WordIndex.add(edit self, text: Str, broken_words: [Text] = []) {
  story = u32(@story_count)
  @story_count += 1
  @post_words(text, story)
  for word in broken_words { @post_words(spell_plainly(word), story) }
}

fn WordIndex.post_words(edit self, text: Str, story: u32) {
  folded = fold(text)
  each_word(folded, (start, end) => {
    @post(folded[start..end], story)

    // "To-day" is found by "today" too.
    if folded.get(end) == '-' {
      @post(folded[start..end] + folded[end + 1..word_end(folded, end + 1)], story)
    }
  })
}

fn WordIndex.post(edit self, word: Str, story: u32) {
  edit stories = @postings.get_or_insert(word, [])
  if stories.last() != story { stories.push(story) }
}

// Says for each story whether every word of the query begins one of its words.
pub fn WordIndex.search(self, query: Str) -> List<Bool> {
  // With no words, nothing is hidden.
  claim result.size == @story_count
  claim if query == "" {
    every is_match in result { is_match }
  }

  var matches = List.filled(@story_count, true)
  folded = fold(query)
  each_word(folded, (start, end) => {
    var still_matches = List.filled(@story_count, false)
    for word, stories in @postings {
      if not word.starts_with(folded[start..end]) { continue }
      for story in stories { still_matches[story] = matches[story] }
    }

    matches = still_matches
  })

  matches
}

// Removes case and accents.
fn fold(text: Str) -> Text {
  if text.is_ascii() { return text.lower_ascii() }
  var folded = ""
  for char in unicode.fold_full(unicode.nfkd(text)).chars {
    if char is not '\u{300}'..='\u{36f}' { folded.push_char(char) }
  }

  folded
}

fn each_word(text: Str, visit: fn(Size, Size)) {
  var start = 0
  while text.decode_char(start) is some((_, size)) {
    end = word_end(text, start)
    if end > start { visit(start, end) }
    start = max(end, start + size)
  }
}
