import ./articles { Article }
import ./story { Story }

// A slash marks where a line of the file ends.
fn article_of(lines: Str) -> Article {
  articles.parse("a.txt", "Published: 1927-01-06\n{lines.replace("/", "\n")}").articles[0]
}

fn whole_text(article: Article) -> Text { article.whole(0, article.text.size) }

fn reading(body: Str) -> Text { whole_text(article_of("News/{body}")).trim_prefix("News\n") }

const hyphens: [Str] = ["-", "\u{2010}", "\u{2011}", "\u{ad}"]

test "a broken word is whole, with any hyphen, letters and spaces" {
  for hyphen in hyphens {
    for space in ["", "  ", "\t", "\u{a0} "] {
      for (first, last) in [("wool", "en"), ("dé", "but"), ("de\u{301}", "but"), ("R", "élu")] {
        expect reading("A {first}{hyphen}{space}/{space}{last}.") == "A {first}{last}."
      }
    }

    expect reading("su{hyphen}/perin{hyphen}/tendent") == "superintendent"
    expect reading("o\u{fb00}{hyphen}/\u{fb01}ce") == "o\u{fb00}\u{fb01}ce"
  }
}

test "the hyphen stays after twenty to ninety, and can be seen" {
  numbers = "twenty Thirty forty \u{fb01}fty six\u{ad}ty SEVENTY eighty Ninety"
  for number in numbers.words() {
    for hyphen in hyphens {
      expect reading("({number}{hyphen} / five)") == "({number}{hyphen.replace("\u{ad}", "-")}five)"
    }
  }

  expect reading("twen-/ty-/five, six-/ty-/sev-/en") == "twenty-five, sixty-seven"
  expect reading("a wool-/en twenty-/twenty-/one") == "a woolen twenty-twenty-one"
  expect reading("twenti-/eth, ten-/fold, a-/forty-/two, éforty-/two, twen/ty-/two")
    == "twentieth, tenfold, afortytwo, éfortytwo, twen tytwo"
}

test "any other hyphen is as it was" {
  article = article_of(
    each(
      "News/A well-known lady, first- and second-class, be\u{ad}fore",
      "News/Anglo-/American, Anglo\u{2010}/Émigré, Anglo\u{ad}/American, mid-/1920s, so-/\"called\"",
      "News/Jan. 10-/14, 10-/day, fares--/both, more -/later, wool\u{ad}-/en, to\u{2013}/day",
      "Mill Re-/opened by the hy-//draulic com-",
    )
  )
  expect whole_text(article) == article.text
}

test "an article that ends at another's date line has its last word whole" {
  expect reading("A wool-/en mill.Published: 1927-01-13/Fair") == "A woolen mill."
}

test "a word gives a date, or none, as it does when it's whole" {
  (body, shelf) = each(
    ("It was yes-/terday.", "Wednesday 5 January 1927"),
    ("It was yes\u{ad}/ter\u{ad}/day.", "Wednesday 5 January 1927"),
    ("It was yes-/ter-/day.", "Wednesday 5 January 1927"),
    ("It was yes\u{2010}/terday.", "Wednesday 5 January 1927"),
    ("It is in Mar-/tin's store.", "Printed in January 1927, with no date in the text"),
    ("They marched in March-/ing order.", "Printed in January 1927, with no date in the text"),
  )
  expect Story.new(article_of("News/{body}")).shelves().map(found => found.title()) == [shelf]
}

// What lines are made of.
table Scrap | text: Str {
  word      | "mill"
  capital   | "Ab"
  accented  | "é"
  twenty    | "Twenty"
  six       | "six"
  ty        | "ty"
  figure    | "4"
  stop      | "."
  space     | " "
  hard      | "\u{a0}"
  plain     | "-"
  typeset   | "\u{2010}"
  soft      | "\u{ad}"
}

// Most lines end in a hyphen, or few words would be broken.
fn lines_of(drawn: [(List<Scrap>, u8)]) -> List<Text> {
  drawn.map(((scraps, ending)) => {
    scraps.first_items(3).map(scrap => scrap.text).join("") + (hyphens.get(ending % 5) else "")
  })
}

// The rule for broken words in README.md, a line at a time.
fn model(lines: [Text]) -> Text {
  var shown = "News", above: Str = "", word = ""
  for line in lines {
    ending = unicode.trim(above).char_list()
    if line.is_blank() {
      above = ""
      continue
    }

    if ending[..] is [.., letter, hyphen]
        and unicode.is_letter(letter)
        and hyphens.has("{hyphen}")
        and unicode.is_lower(unicode.trim(line).char_list()[0]) {
      shown = Text(unicode.trim(shown).trim_suffix("{hyphen}"))
      word = Text(unicode.trim(word).trim_suffix("{hyphen}"))
      last = unicode
        .split_suffix_where(
          word.replace("\u{ad}", ""),
          char => unicode.is_letter(char) or char.is_digit(),
        ).1
        .lower_ascii()
      joint = if last is "twenty" | "sixty" { "{hyphen}".replace("\u{ad}", "-") } else { "" }
      rest = joint + unicode.split_prefix_where(line.trim(), char => char.is_space()).1
      shown.add(rest)
      word.add(rest)
    } else {
      is_tight = above.ends_with("\u{ad}") or (above.bytes is [.., byte, '-'] and byte.is_letter())
      shown.add(if above.is_empty() { "\n" } else if is_tight { "" } else { " " })
      shown.add(line.trim())
      word = Text(line.trim())
    }

    above = line.trim()
  }

  shown
}

test "any lines read as a plain model has them, wherever they're cut in two" (
  drawn: List<(List<Scrap>, u8)>,
) {
  lines = lines_of(drawn.first_items(30))
  article = article_of("News/{lines.join("/")}")
  expect whole_text(article) == model(lines)
  for (at, _) in unicode.char_indices(article.text) {
    expect article.whole(0, at) + article.whole(at, article.text.size) == whole_text(article)
  }
}

// Each phrase as it's shown, with its dates.
fn dates_in(article: Article) -> List<Text> {
  Story.new(article).mentions.map(mention => {
    dates = mention.dating.readings.map(when => when.title()).join(" or ")
    "{article.whole(mention.start, mention.end)}: {dates}{if mention.dating.is_uncertain() { "?" } else { "" }}"
  })
}

test "dates are read from broken words as they're shown" {
  (body, dates) = each(
    (
      "It burned the day be\u{2010}/fore yesterday",
      "the day before yesterday: Tuesday 4 January 1927",
    ),
    (
      "It burned sev\u{2010}/enty-five years ago today",
      "seventy-five years ago today: Tuesday 6 January 1852",
    ),
    ("It opens to-mor-/row", "to-morrow: Friday 7 January 1927"),
    ("It will be held Friday, Jan-/u-/ary 21", "Friday, January 21: Friday 21 January 1927"),
    ("They met in May-/or Hill's office", ""),
  )
  expect dates_in(article_of("News/{body}")).join("; ") == dates
}

const dated_sentences = """
  It burned the day before yesterday, and opens to-morrow. Seventy-five years ago today it was built.
  It will be formally opened on Friday afternoon, January the twenty-first, in Mayor Hill's office.
  They were marching in Maynard last Tuesday or Wednesday. Next week the café will open on Saturday.
  It was postponed from February 10 to February 14, and runs Monday through Friday of next week.
  """

// Breaks the lines of a text before each of the chosen letters that's inside a word.
fn broken_at(text: Str, cuts: [(u16, u8)]) -> Text {
  chosen = Map.of(cuts, ((at, hyphen)) => (at % text.size, hyphen))
  var lines = ""
  for (at, char) in unicode.char_indices(text) {
    if chosen.get(at) is some(how) and char is 'a'..='z' and text[at - 1].is_letter() {
      lines.add("{hyphens[how % hyphens.size]}{["", " ", "\u{a0}"][how % 3]}/")
    }

    lines.push_char(char)
  }

  lines
}

test "however its words are broken, an article has the phrases and dates of what's shown" (
  cuts: List<(u16, u8)>,
  every_letter: Bool,
) {
  text = dated_sentences.replace("\n", " ")
  all = if every_letter {
    List.filled_by(text.size, at => (u16(at), u8(cuts.size % 12)))
  } else {
    cuts
  }

  article = article_of("News/{broken_at(text, all)}")
  as_shown = Article { ..article, text: whole_text(article), breaks: [] }
  expect dates_in(article) == dates_in(as_shown)
  expect Story.new(article).mentions.map(
    mention => whole_text(article).size - article.whole(mention.start, article.text.size).size
  ) == Story.new(as_shown).mentions.map(mention => mention.start)
}
