// The format of the archive's files. An article begins at a line such as "Published: 1927-01-07".
// Its next line is the headline, and the rest is its text.
import time { Date }

const date_label = "published:"
const byte_order_mark = "\u{feff}"

// The first line of `text` is the headline, and each later line is a whole paragraph.
pub data Article { published: Date, text: Text, file: Text, line: Size }

pub fn Article.headline(self) -> Str { @text.cut('\n').0 }

pub table Fault | message: Str {
  no_date       | "this text has no \"Published:\" line above it"
  bad_date      | "the publication date isn't a real date written like 1927-01-07"
  no_text       | "this article has no text"
}

// A part of a file that couldn't be read as an article.
pub data Skipped { line: Size, fault: Fault }

pub data Parsed { articles: List<Article> = [], skipped: List<Skipped> = [] }

// Reads every article in a file. A faulty one is reported, and doesn't affect the others.
pub fn parse(file: Str, contents: Str) -> Parsed {
  lines = contents.lines()
  var parsed = Parsed {}, start = 0
  for end in 1..=lines.size {
    if end == lines.size or date_field(lines[end]) is not none {
      parsed.add_section(file, start + 1, lines[start..end])
      start = end
    }
  }

  parsed
}

fn date_field(line: Str) -> Str? {
  // Files that were joined into one may each have begun with this mark.
  trimmed = line.trim_prefix(byte_order_mark).trim()
  label = try trimmed.slice(0, date_label.size)
  if label.equals_no_case_ascii(date_label) { trimmed[label.size..].trim() } else { none }
}

// `lines` runs from a date line, or the top of the file, to just before the next date line.
fn Parsed.add_section(edit self, file: Str, line: Size, lines: [Str]) {
  field = date_field(lines[0]) else {
    if lines.find_where(stray => not stray.is_blank()) is some(at) {
      @skipped.push(Skipped { line: line + at, fault: :no_date })
    }

    return
  }

  published = Date.parse(field) else return @skipped.push(Skipped { line, fault: :bad_date })
  text = join_paragraphs(lines[1..])
  if text.is_empty() { return @skipped.push(Skipped { line, fault: :no_text }) }
  @articles.push(Article { published, text, file, line })
}

// Undoes the column's line breaks, so that a phrase is found even if it was split over two lines.
fn join_paragraphs(lines: [Str]) -> Text {
  var text = "", separator: Str = ""
  for line in lines {
    if line.is_blank() {
      if not text.is_empty() { separator = "\n" }
      continue
    }

    is_headline = text.is_empty()
    text.add(separator)
    text.add(line.trim())
    separator = if is_headline { "\n" } else if ends_mid_word(text) { "" } else { " " }
  }

  text
}

fn ends_mid_word(text: Str) -> Bool { text.bytes is [.., letter, '-'] and letter.is_letter() }
