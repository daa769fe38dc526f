// Tells a day's number from a count, as in "on the 3rd at noon" and "on the 3rd floor".
//
// A number beside its month, as in "Jan. 14", needs no evidence. Elsewhere it mostly goes by the
// next word, and each place has its own rule, which builds on `stands_alone`:
//
//   "in March 4", where the month would do   is_day_of_vague_month
//   "Jan. 10 and 14", after another day      is_further_day
//   "on the 14th", with no month             is_day_with_no_month
//   "on the 2nd and 3rd", in a list          is_at_counts, is_at_counts_after_month
part of phrases

// The words that may come after a day. Each is in just one list, and each rule accepts these:
//
//                        stands_alone  is_further_day  is_day_with_no_month  is_at_counts
//   surest_joints        yes           yes             yes                   yes
//   clause_words         yes           yes             yes                   yes
//   common_joints        -             yes             yes                   yes
//   words_after_runs     -             yes             -                     yes
//   rarer_joints         -             -               yes                   yes
//   plural_verbs         -             -               -                     yes
//
// A joint is a preposition or a conjunction. Any of them will do after a day with no month, since
// that's an ordinal, which would otherwise need a noun. A further day may be a plain number, so it
// takes only words that seldom follow a count, and "Jan. 3 and 12 among them" has one day. "Of" is
// in no list, since "on the 20th of the rules" has no date.
//
// The first two lists differ after an ordinal in words. That only stands alone before "at", but
// from "thirteenth" on, it's a day with no month before any joint.
const surest_joints: [Str] = ["at", "in", "and", "or", "but", "when", "to", "for", "by", "with"]

const clause_words: [Str] = ["was", "will", "the", "a", "he", "she", "it", "they", "there"]

const common_joints: [Str] = [
  "on", "from", "under", "over", "near", "during", "before", "after", "beginning", "if", "unless",
  "as", "while", "where", "that", "because", "so",
]

const words_after_runs: [Str] = [
  "which", "is", "has", "an", "this", "last", "next", "his", "her", "its", "their", "we",
  "inclusive", "only", "respectively", "here",
]

const rarer_joints: [Str] = [
  "aboard", "about", "above", "across", "against", "along", "alongside", "amid", "amidst", "among",
  "amongst", "around", "atop", "barring", "behind", "below", "beneath", "beside", "besides",
  "between", "beyond", "commencing", "concerning", "despite", "down", "except", "excepting",
  "following", "including", "inside", "into", "like", "notwithstanding", "off", "onto", "opposite",
  "out", "outside", "owing", "past", "pending", "per", "plus", "prior", "regarding", "round",
  "since", "through", "throughout", "thru", "till", "toward", "towards", "underneath", "unlike",
  "until", "unto", "up", "upon", "versus", "via", "within", "without", "according", "although",
  "inasmuch", "instead", "lest", "nor", "once", "provided", "providing", "than", "though",
  "whenever", "whereas", "whereupon", "wherever", "whether", "whilst", "yet",
]

// No day is read just before one of these, but "the 4th were" has no count in it either.
const plural_verbs: [Str] = ["are", "were", "have", "had"]

// Up to this one, an ordinal in words is too often a place in a series.
const last_small_ordinal = 12

// Whether the number that was just read has no noun to count. One that's spelled out is more often
// an adjective, so it needs better evidence.
fn Reader.stands_alone(self) -> Bool {
  next = @tokens.get(@at) else return true
  has_no_noun = if next.kind is :mark {
    next.text != "-"
  } else if @previous_kind() is :ordinal_word(_) {
    next.text == "at"
  } else {
    @is_at(surest_joints) or @is_at(clause_words)
  }

  has_no_noun or @past_span() is not none
}

// Whether the month before the number that was just read may be only a month, as it is in "In March
// the first shipment came" and "last March 30 men were hired".
fn Reader.could_be_count_after_month(self, which: Which, has_the: Bool) -> Bool {
  has_the or @previous_kind() is :ordinal_word(_) or @is_month_in_passing(which) or @follows_in()
}

// Whether the number that was just read is a day, though its month could have done without one.
fn Reader.is_day_of_vague_month(self) -> Bool { @stands_alone() and not @is_inside_count() }

// Whether the number that was just read is another of its month's days. The 5 in "sentenced on
// March 3 to 5 years" isn't.
fn Reader.is_further_day(self) -> Bool {
  if @is_after_amount() { return false }
  var ahead = copy self
  @stands_alone()
    or @is_at(range_words)
    or @is_at(common_joints)
    or @is_at(words_after_runs)
    or @is_at_year()
    or (ahead.accept_any(["are", "were"]) and ahead.is_at(["the"]))
    or @is_after_close_dash()
}

// Whether the ordinal that was just read is a day, though no month goes with it.
fn Reader.is_day_with_no_month(self, may_have_of: Bool) -> Bool {
  if @stands_alone() { return true }
  not @is_after_small_ordinal() and (@is_at_joint() or (may_have_of and @is_at(["of"])))
}

// Whether a list of counts comes next, with no month before it. Numbers of one kind are all counts
// if the last is, as in "the 3rd and 4th grades". That loses every day, so any sign of one will do.
fn Reader.is_at_counts(self) -> Bool {
  var last = @at_last_in_list(is_after_month: false) else return false
  if last.is_at_day_with_month() { return false }
  if last.day_number() is none { return true }
  not (last.stands_alone()
    or last.is_at_joint()
    or last.is_at_distant_time()
    or last.is_at(surest_joints)
    or last.is_at(clause_words)
    or last.is_at(common_joints)
    or last.is_at(words_after_runs)
    or last.is_at(plural_verbs)
    or last.accept_all(["of", "the", "month"])
    or (last.accept_all(["days", "of"]) and last.month_word() is not none))
}

// The same, just after a month that may be only a month.
fn Reader.is_at_counts_after_month(self, which: Which) -> Bool {
  // "Last March the 3rd and 4th grades sang" has no day, but "last March 3 and 12 men fled" has.
  is_ordinal = @tokens.get(@at)?.kind is not :number(_)
  if not (@follows_in() or (is_ordinal and @is_month_in_passing(which))) { return false }

  var last = @at_last_in_list(is_after_month: true) else return false
  if last.is_at_day_with_month() { return false }
  last.day_number() is none or not last.is_day_of_vague_month()
}

// "Last March", "since March", "early March"
fn Reader.is_month_in_passing(self, which: Which) -> Bool {
  which is not :unsaid or @follows(["since", "early", "late"])
}

// "In March", "during early March", "in February and March"
fn Reader.follows_in(self) -> Bool {
  before = @tokens.get(if @follows(["early", "late"]) { @first - 2 } else { @first - 1 })
  before?.text is "in" | "during" | "throughout" or @lead is :list(_)
}

fn Reader.is_at_day_with_month(self) -> Bool {
  var ahead = Reader { ..self, first: @at }
  ahead.day_then_month() is not none
}

// Whether the number that was just read goes on as a count does, as in "12 to 15 families" or
// "1/2".
fn Reader.is_inside_count(self) -> Bool {
  var ahead = copy self
  @is_after_amount() or (ahead.accept_any(["to", "or", "/"]) and ahead.next_kind() is :number(_))
}

// "12 or more", "12 in all", "11 a.m."
fn Reader.is_after_amount(self) -> Bool {
  var ahead = copy self
  ahead.accept_all(["or", "more"])
    or ahead.accept_all(["in", "all"])
    or ahead.accept_all(["a", ".", "m"])
}

// "The Jan. 10-14 revival", but not the dateline in "Boston, Jan. 3-12 men died".
fn Reader.is_after_close_dash(self) -> Bool {
  dashes.has(@tokens[@at - 2].text)
    and not @follows([","])
    and not @is_spaced(@at - 2)
    and not @is_spaced(@at - 1)
    and @tokens.get(@at)?.kind is :word
}

fn Reader.is_after_small_ordinal(self) -> Bool {
  :ordinal_word(number) = @previous_kind() else return false
  is_after_tens = match @tokens[..@at - 1] {
    [.., tens, hyphen] if hyphen.text == "-" => tens.kind is :number_word(20 | 30)
    [.., tens] => tens.kind is :number_word(20 | 30)
    [] => false
  }

  number <= last_small_ordinal and not is_after_tens
}

// Whether a joint or a dash comes next. None does in "3rd-grade" or "3rd
// after-dinner talk".
fn Reader.is_at_joint(self) -> Bool {
  var ahead = copy self
  if ahead.accept_any(surest_joints)
      or ahead.accept_any(common_joints)
      or ahead.accept_any(rarer_joints) {
    return not ahead.is_inside_compound()
  }

  @is_at(["-"]) and not @is_inside_compound()
}

fn Reader.is_inside_compound(self) -> Bool {
  @tokens[@at..] is [hyphen, next, ..]
    and hyphen.text == "-"
    and next.kind is not :mark
    and not @is_spaced(@at)
    and not @is_spaced(@at + 1)
}
