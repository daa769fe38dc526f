// The format of the archive's files. An article begins at a line such as "Published: 1927-01-07".
// Its next line is the headline, and the rest is its text.
import time { Date }
import unicode
import ./line_breaks { Breaks }
import ./tokens { is_ligature, soft_hyphen }

part article_rules

const date_label = "published"
const date_figures = ascii_set("0123456789-")
const byte_order_mark = "\u{feff}"

// The first line of `text` is the headline, and each later line is a whole paragraph. It has
// the printer's hyphens, since saved marks go by it. `whole` gives what to show, and to date.
pub data Article { published: Date, text: Text, breaks: Breaks = [], file: Text, line: Size }
  where every gap in breaks { gap.end <= text.size }

pub fn Article.headline(self) -> Str { @text.cut('\n').0 }

// This part of the text, with its broken words made whole.
pub fn Article.whole(self, from: Size, to: Size) -> Text {
  require from <= to <= @text.size

  claim result.bytes == @shown(from, to)

  var shown = "", done = from
  first = @breaks.partition_point(gap => gap.end <= from)
  for at in first..@breaks.size {
    invariant from <= done <= to and shown.bytes == @shown(from, done)
    invariant done == to or every gap in @breaks[..at] { gap.end <= done }
    invariant at == first or done <= @breaks[at - 1].end
    invariant at > first or done == from

    gap = @breaks[at]
    if gap.start >= to { break }
    if gap.start >= from {
      proof @plain_part(from, done, gap.start)
      shown.add(@text[done..gap.start])
      shown.add(gap.joint)
    }

    proof @broken_part(from, at, min(gap.end, to))
    done = min(gap.end, to)
  }

  proof @plain_part(from, done, to)
  shown.add(@text[done..to])
  shown
}

// Where each break ends, once the broken words are whole.
pub fn Article.whole_ends(self) -> List<Size> {
  claim @has_whole_ends(result)

  var ends = List<Size>(), done = 0, size = 0
  for at, gap in @breaks {
    invariant size == @shown(0, done).size

    proof @plain_part(0, done, gap.start)
    proof @broken_part(0, at, gap.end)
    size += gap.start - done + gap.joint.size
    done = gap.end
    ends.push(size)
  }

  ends
}

// Where a place in the whole text is in the printed one. `ends` is what `whole_ends` gives.
pub fn Article.printed_place(self, ends: [Size], at: Size) -> Size {
  claim if @has_whole_ends(ends) { result == @place_in_print(at) }

  prove every later in 0..@breaks.size {
    every earlier in 0..later {
      @shown(0, @breaks[earlier].end).size <= @shown(0, @breaks[later].end).size
    }
  } by {
    @shown_grows(@breaks[earlier].end, @breaks[later].end)
  }

  passed = ends.partition_point(end => end <= at)
  if passed == 0 { at } else { @breaks[passed - 1].end + at - ends[passed - 1] }
}

// Whether this byte parts two words or paragraphs. A space in a broken word doesn't.
pub fn Article.is_word_edge(self, at: Size) -> Bool {
  if @text[at] is not ' ' | '\n' { return false }
  next = @breaks.get(@breaks.partition_point(gap => gap.end <= at)) else return true
  at < next.start
}

// Each word that was broken, made whole, with any punctuation that touches it.
pub fn Article.broken_words(self) -> List<Text> {
  var words = List<Text>(), end = 0
  for gap in @breaks {
    if gap.start < end { continue }
    var start = gap.start
    end = gap.end
    while not @is_word_edge(start - 1) { start -= 1 }
    while end < @text.size and not @is_word_edge(end) { end += 1 }
    words.push(@whole(start, end))
  }

  words
}

pub table Fault | message: Str {
  no_date       | "this text has no \"Published:\" line above it"
  bad_date      | "the publication date isn't a real date written like 1927-01-07"
  no_text       | "this article has no text"
}

// A part of a file that couldn't be read as an article.
pub data Skipped { line: Size, fault: Fault }

pub data Parsed { articles: List<Article> = [], skipped: List<Skipped> = [] }

// Reads every article in a file. A faulty one is reported, and doesn't affect the others.
pub fn parse(file: Str, contents: Str) -> Parsed {
  // Each date line gives an article that was published on that day, or else a report.
  claim every at, line in contents.lines() {
    if date_field(line) is some(field) { result.accounts_for(at + 1, Date.parse(field)) }
  }

  // One that has a real date, and a headline below it, always gives an article.
  claim every at in 0..contents.lines().size {
    if begins_article(contents.lines(), at) {
      any article in result.articles { article.line == at + 1 }
    }
  }

  lines = contents.lines()
  var parsed = Parsed {}, start = 0
  if not text_before_date(lines.first() else "").is_empty() {
    parsed.skipped.push(Skipped { line: 1, fault: :no_date })
  }

  for end in 1..lines.size + 1 {
    invariant start < end and (end <= lines.size or start == lines.size)
    invariant every at in start + 1..min(end, lines.size) { date_field(lines[at]) is none }
    invariant every at in 0..start {
      if begins_article(lines, at) {
        any article in parsed.articles { article.line == at + 1 }
      }
    }

    invariant every at in 0..start {
      if date_field(lines[at]) is some(field) { parsed.accounts_for(at + 1, Date.parse(field)) }
    }

    if end == lines.size or date_field(lines[end]) is not none {
      last_words = text_before_date(lines.get(end) else "")
      parsed.add_section(file, start + 1, lines[start..end] + [last_words])
      start = end
    }
  }

  parsed
}

spec fn begins_article(lines: [Str], at: Int) -> Bool {
  0 <= at < lines.size - 1
    and date_field(lines[at]) is some(field)
    and Date.parse(field) is not none
    and date_field(lines[at + 1]) is none
    and not lines[at + 1].is_blank()
}

spec fn Parsed.accounts_for(self, line: Int, published: Date?) -> Bool {
  (any article in @articles { article.line == line and article.published == published })
    or any skipped in @skipped { skipped.line == line }
}

fn date_field(line: Str) -> Str? {
  claim if line.starts_with("Published:") { result == line.trim()[10..].trim() }
  claim if result is not none { line.bytes.has(':') or line.bytes.has('-') }

  (try cut_date_line(line)).1
}

// If a file doesn't end its last line, the first date line of one that's joined to it is there too.
fn text_before_date(line: Str) -> Str { cut_date_line(line)?.0 else "" }

// Returns what comes before the label, and the field after it.
fn cut_date_line(line: Str) -> (Str, Str)? {
  // Files that were joined into one may each have begun with this mark.
  trimmed = line.trim_prefix(byte_order_mark).trim()
  if trimmed.cut(':') is (label, some(field)) and label.equals_no_case_ascii(date_label) {
    return ("", field.trim())
  }

  // Any other line has to end with figures like a date's, or it could be a part of a sentence.
  words = trimmed.trim_end_chars(date_figures)
  figures = trimmed[words.size..]
  if figures.count("-") != 2 or figures.split('-').any(part => part.is_empty()) { return none }
  has_colon = unicode.trim(words).ends_with(":")
  labeled = unicode.trim(unicode.trim(words).trim_suffix(":"))
  label = labeled.last_bytes(date_label.size)
  before = unicode.trim(labeled.trim_suffix(label).trim_suffix(byte_order_mark))
  if label.equals_no_case_ascii(date_label) and (has_colon or before.is_empty()) {
    (before, figures)
  } else {
    none
  }
}

// `lines` runs from a date line, or the top of the file, to just before the next one's label.
fn Parsed.add_section(edit self, file: Str, line: Size, lines: [Str]) {
  require lines.size > 0

  claim (old @articles).is_prefix_of(@articles) and (old @skipped).is_prefix_of(@skipped)
  claim if date_field(lines[0]) is some(field) { @accounts_for(line, Date.parse(field)) }

  // It's only left out if it has no real date or no text, and only goes unreported if it's blank.
  claim if date_field(lines[0]) is some(field)
      and Date.parse(field) is not none
      and any below in lines[1..] { not below.is_blank() } {
    @articles.size == old @articles.size + 1
      and @articles.last()?.line == line
      and @skipped == old @skipped
  }

  claim if any below in lines { not below.is_blank() } {
    @articles.size + @skipped.size == old @articles.size + old @skipped.size + 1
  }

  field = date_field(lines[0]) else {
    if lines.find_where(stray => not stray.is_blank()) is some(at) {
      @skipped.push(Skipped { line: line + at, fault: :no_date })
    }

    return
  }

  published = Date.parse(field) else return @skipped.push(Skipped { line, fault: :bad_date })
  (text, edges) = join_paragraphs(lines[1..])
  if text.is_empty() { return @skipped.push(Skipped { line, fault: :no_text }) }
  breaks = line_breaks.find(text, edges)
  @articles.push(Article { published, text, breaks, file, line })
}

// Undoes the column's line breaks, so that a phrase is found even if it was split over two lines.
// Also returns where each line begins in the text, and where the last one ends.
fn join_paragraphs(lines: [Str]) -> (Text, List<Size>) {
  claim result.0.is_empty() == every line in lines { line.is_blank() }

  var text = "", separator: Str = "", edges = List<Size>()
  for line in lines {
    if line.is_blank() {
      if not text.is_empty() { separator = "\n" }
      continue
    }

    is_headline = text.is_empty()
    text.add(separator)
    edges.push(text.size)
    text.add(line.trim())
    separator = if is_headline { "\n" } else if ends_mid_word(text) { "" } else { " " }
  }

  edges.push(text.size)
  (text, edges)
}

// This isn't the rule for showing a word whole. Changing it would part articles from their marks.
fn ends_mid_word(text: Str) -> Bool {
  if text.bytes is [.., letter, '-'] and letter.is_letter() { return true }
  match text.last_bytes(4).char_list()[..] {
    [.., letter, '-'] => is_ligature(letter)
    [.., last] => last == soft_hyphen
    [] => false
  }
}
