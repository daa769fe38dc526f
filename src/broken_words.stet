// Old papers print "to-morrow", and a narrow column may break any word at a hyphen.
part of phrases

// Every word that a rule looks for belongs here.
const mendable: List<Text> = tokens.date_words + grammar_words()

const known_words: Set<Text> = Set.of(mendable)

// The words that are in none of the rules' lists.
const other_words = """
  today tonight tomorrow yesterday weekend past coming present current hundred ago hence now of
  inst instant ult ultimo prox proximo shall take took place broke out passed away be are were been
  being have school schools door lord more all thousand put off midnight clock half sharp
  mid am pm ad a d m o p s
  """

fn grammar_words() -> List<Text> {
  lists: [[Str]] = [
    times_of_day,
    plural_times,
    short_times,
    determiners,
    weekday_spoilers,
    counted_things,
    time_prepositions,
    parts_of_month,
    words_after_dates,
    words_after_further_days,
    joining_words,
    words_before_other_months,
    plural_verbs,
    range_words,
    moving_verbs,
    words_in_lengths,
    other_times,
    hedges,
    rate_words,
    past_verbs,
    future_verbs,
    participles,
    fillers,
    past_words,
    abbreviations,
    sentence_openers,
    words_before_openings,
  ]

  lists.flat_map(words => words.map(word => Text(word)))
    + other_words.words().map(word => Text(word))
}
