// Words in or before a phrase that leave its dates as they are, but cast doubt on them.
part of phrases

// `words` are the phrase's own tokens.
fn flaws_in_wording(words: [Token]) -> List<Flaw> {
  var flaws = List<Flaw>()
  if words.any(word => word.text == "or") { flaws.push(:choice_of_days) }
  flaws
}
