// How a story stands under one of its dates, given what the editor has settled.
import ./dating { Dating }
import ./marks { Marks }
import ./story { Shelf, Story }
import ./when { When }

pub type Standing =
  | certain
  | uncertain(Dating)  // of its first phrase that isn't settled elsewhere
  | settled
  | ruled_out(List<When>)  // the dates that its phrases are settled on

pub fn standing(story: Story, marks: Marks, shelf: Shelf) -> Standing {
  :dated(when) = shelf else return :certain
  settled = marks.settlements(story)
  if settled.has(when) { return :settled }

  phrases = phrases_for(story, settled, when)
  first = phrases.first() else return :certain
  if settled[first] is not none {
    dates = Set.of(phrases.filter_map(at => settled[at])).keys()
    return :ruled_out(dates.sorted_by(date => date.first_day()))
  }

  if phrases.any(at => not story.mentions[at].dating.is_uncertain()) { return :certain }
  :uncertain(story.mentions[first].dating)
}

// The positions of the mentions that an entry goes by. Those that are settled elsewhere are left
// out, unless it has no others.
fn phrases_for(story: Story, settled: [When?], when: When) -> List<Size> {
  var remaining = List<Size>(), elsewhere = List<Size>()
  for at, mention in story.mentions {
    if not mention.dating.readings.has(when) { continue }
    if settled[at] is none or settled[at] == when { remaining.push(at) } else { elsewhere.push(at) }
  }

  if remaining.is_empty() { elsewhere } else { remaining }
}

// Settles the entry's uncertain phrases on its date, or undoes that. Returns none if it has none.
pub fn toggle_settled(story: Story, take marks: Marks, when: When) -> Marks? {
  settled = marks.settlements(story)
  phrases = phrases_for(story, settled, when)
  if settled.has(when) {
    marks.settle(story, phrases.filter(at => settled[at] == when), on: none)
    return marks
  }

  uncertain = phrases.filter(at => story.mentions[at].dating.is_uncertain())
  if uncertain.is_empty() { return none }
  marks.settle(story, uncertain, on: when)
  marks
}
