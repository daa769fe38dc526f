// The words that the grammar knows. A phrase can only begin at one of these or at a number, and
// each is recognized with a hyphen, a soft hyphen or a ligature in it, as old papers print
// "to-morrow". Words that are broken at the end of a line are found by line_breaks.stet.
//
// A rule's words belong here unless it has no need of that. `irregular_participles`, "re" and
// "ends" are left out, and adding a word changes how it's read when it has a hyphen.
part of phrases

const vocabulary: List<Text> = tokens.date_words + grammar_words()

const known_words: Set<Text> = Set.of(vocabulary)

// The words that the rules spell out where they use them.
const other_words = """
  today tonight tomorrow yesterday weekend past coming present current hundred ago hence now of
  inst instant ult ultimo prox proximo shall take took place broke out passed away be are were been
  being have school schools door lord more all thousand put off midnight clock half sharp
  mid am pm ad a d m o p s
  """

fn grammar_words() -> List<Text> {
  lists: [[Str]] = [
    times_of_day,
    plural_times,
    short_times,
    determiners,
    weekday_spoilers,
    counted_things,
    time_prepositions,
    parts_of_month,
    surest_joints,
    clause_words,
    common_joints,
    words_after_runs,
    rarer_joints,
    plural_verbs,
    words_before_other_months,
    range_words,
    moving_verbs,
    words_in_lengths,
    other_times,
    hedges,
    rate_words,
    past_verbs,
    future_verbs,
    participles,
    fillers,
    past_words,
    abbreviations,
    sentence_openers,
    words_before_openings,
  ]

  lists.flat_map(words => words.map(word => Text(word)))
    + other_words.words().map(word => Text(word))
}
