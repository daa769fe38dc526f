// How a story stands under one of its dates, given what the editor has settled.
import ./dating { Dating }
import ./marks { Marks }
import ./mentions { Mention }
import ./story { Shelf, Story }
import ./when { When }

const doubt_mark = "? uncertain: "

pub type Doubtful = Dating where it.is_uncertain()

pub type Standing =
  | certain
  | uncertain(Doubtful)  // of its first phrase that isn't settled elsewhere
  | settled
  | ruled_out(List<When>)  // the dates that its phrases are settled on

pub fn standing(story: Story, marks: Marks, shelf: Shelf) -> Standing {
  claim if shelf is :dated(when) and story.is_on(shelf) {
    (result is :settled) == is_settled(story, marks, when)
      and (result is :ruled_out(_)) == is_ruled_out(story, marks, when)
      and (result is :certain) == (is_sure(story, when) and not is_settled(story, marks, when))
  }

  // Until something in it is settled, a story is as uncertain as its words leave it.
  claim if marks.settled.is_empty() { (result is :uncertain(_)) == story.is_uncertain_on(shelf) }

  :dated(when) = shelf else return :certain
  settled = marks.settlements(story)
  if settled.has(when) { return :settled }

  phrases = phrases_for(story, settled, when)
  first = phrases.first() else return :certain
  if settled[first] is not none {
    dates = Set.of(phrases.filter_map(at => settled[at])).keys()
    return :ruled_out(dates.sorted_by(date => date.first_day()))
  }

  if phrases.any(at => not story.mentions[at].dating.is_uncertain()) { return :certain }
  :uncertain(story.mentions[first].dating)
}

spec fn is_settled(story: Story, marks: Marks, when: When) -> Bool {
  any at in 0..story.mentions.size { marks.settled_on(story, at) == when }
}

// Whether every phrase that can mean this date is settled on another.
pub spec fn is_ruled_out(story: Story, marks: Marks, when: When) -> Bool {
  every at, mention in story.mentions {
    if mention.dating.readings.has(when) {
      marks.settled_on(story, at) is some(other) and other != when
    }
  }
}

// Whether the article's own words leave no doubt of this date.
spec fn is_sure(story: Story, when: When) -> Bool {
  any mention in story.mentions {
    mention.dating.readings.has(when) and not mention.dating.is_uncertain()
  }
}

// The story with only the phrases that its entry goes by, which are those to highlight and quote.
pub fn as_listed(story: Story, marks: Marks, shelf: Shelf) -> Story {
  claim result.article == story.article
  claim if shelf is :dated(when) {
    every mention: Mention {
      result.mentions.has(mention)
        == (mention.dating.readings.has(when) and any at, own in story.mentions {
          own == mention
            and ((marks.settled_on(story, at) else when) == when
              or is_ruled_out(story, marks, when))
        })
    }
  }

  :dated(when) = shelf else return story
  story.with_only(phrases_for(story, marks.settlements(story), when))
}

// The positions of the mentions that an entry goes by. Those that are settled elsewhere are left
// out, unless it has no others.
fn phrases_for(story: Story, settled: [When?], when: When) -> List<Size> {
  require settled.size == story.mentions.size

  claim every at in result { at < story.mentions.size }
  claim every at, mention in story.mentions {
    result.has(at)
      == (mention.dating.readings.has(when)
        and (settled[at] is none or settled[at] == when or every other, one in story.mentions {
          if one.dating.readings.has(when) { settled[other] is some(date) and date != when }
        }))
  }

  var remaining = List<Size>(), elsewhere = List<Size>()
  for at, mention in story.mentions {
    if not mention.dating.readings.has(when) { continue }
    if settled[at] is none or settled[at] == when { remaining.push(at) } else { elsewhere.push(at) }
  }

  if remaining.is_empty() { elsewhere } else { remaining }
}

// Settles the entry's uncertain phrases on its date, or undoes that. Returns none if it has none.
pub fn toggle_settled(story: Story, take marks: Marks, when: When) -> Marks? {
  // Nothing that's kept is let go, and no phrase that can't mean this date is touched.
  claim if result is some(after) {
    identical(after.kept, old marks.kept) and every at, mention in story.mentions {
      mention.dating.readings.has(when)
        or after.settled_on(story, at) == (old marks).settled_on(story, at)
    }
  }

  settled = marks.settlements(story)
  phrases = phrases_for(story, settled, when)
  if settled.has(when) {
    marks.settle(story, phrases.filter(at => settled[at] == when), on: none)
    return marks
  }

  uncertain = phrases.filter(at => story.mentions[at].dating.is_uncertain())
  if uncertain.is_empty() { return none }
  marks.settle(story, uncertain, on: when)
  marks
}

pub fn Standing.note(self, shelf: Shelf) -> Text? {
  claim (result is none) == (self is :certain)

  // The mark is always followed by a reason.
  claim if self is :uncertain(_) {
    result is some(note) and note.starts_with(doubt_mark) and note.size > doubt_mark.size
  }

  match self {
    :certain => none
    :uncertain(dating) => doubt_mark + reasons_for_doubt(dating, shelf).join("; ")
    :settled => "Settled by you"
    :ruled_out(dates) => "Ruled out: you settled on {dates.map(date => date.title()).join(" and ")}"
  }
}

fn reasons_for_doubt(dating: Dating, shelf: Shelf) -> List<Text> {
  claim if dating.is_uncertain() { result.size > 0 }
  claim every reason in result { reason.size > 0 }
  claim every flaw in dating.flaws { result.has(flaw.message) }
  claim if any when in dating.readings { shelf != :dated(when) } {
    result.last() is some(reason) and reason.starts_with("could also be ")
  }

  others = dating.readings.filter(when => shelf != :dated(when)).map(when => when.title())
  var reasons = dating.flaws.map(flaw => Text(flaw.message))
  if not others.is_empty() { reasons.push("could also be {others.join(" or ")}") }
  reasons
}
