// The stories on one day, or on a vaguer shelf, and one story in full.
part of view

// It's underlined too, so that it still stands out without color.
const phrase_style = Style { color: :black, background: :yellow, underline: true }

const doubt_mark = "? uncertain: "

table section_title(timing: Timing) -> Str {
  :advance_notice => "Advance notices"
  :at_the_time    => "Printed at the time"
  :later_report   => "Later reports"
}

fn shelf_list(edit app: App, shelf: Shelf) {
  selected = ui.list(
    "{app.page}",
    app.rows.size,
    app.selected,
    takes_focus: app.mode is :browsing,
    at => {
      // Stories are in order of publication, so each section's stories are together.
      if shelf is :dated(when) {
        timing = when.timing(story_in(app, at).article.published)
        if at == 0 or when.timing(story_in(app, at - 1).article.published) != timing {
          ui.label(section_title(timing), style: heading)
        }
      }

      story = story_in(app, at)
      entry(story, app.marks_on(story.article), shelf, is_selected: at == app.selected)
    },
  )

  app.select(selected)
}

fn story_in(app: App, row: Size) -> read Story { app.archive.stories[app.rows[row].stories[0]] }

fn entry(story: Story, marks: Marks, shelf: Shelf, is_selected: Bool) {
  // An entry that's uncertain is drawn with its note, and no other has one.
  claim if doubt_note(story, shelf) is some(note) {
    any ui.text(content: drawn) returned _ { drawn == note }
  }

  claim if not story.is_uncertain_on(shelf) { ui.text never called }

  ui.column(padding: (2, 0), () => {
    date = Run {
      text: "{when.date_title(story.article.published)}  ",
      style: Style { reverse: is_selected },
    }

    headline = runs(excerpts.headline(story, shelf), Style { bold: true, reverse: is_selected })
    ui.styled_text([date] + headline)
    ui.styled_text(runs(excerpts.excerpt(story, shelf), Style {}))
    if doubt_note(story, shelf) is some(note) { ui.text(note, style: doubt) }
    kept_line(marks, shelf)
    ui.label("")
  })
}

fn kept_line(marks: Marks, shelf: Shelf) {
  if shelf is :dated(when) and marks.kept.has(when) { ui.label("Kept", style: marked) }
}

fn doubt_note(story: Story, shelf: Shelf) -> Text? {
  claim (result is not none) == story.is_uncertain_on(shelf)

  // The mark is always followed by a reason.
  claim if result is some(note) { note.starts_with(doubt_mark) and note.size > doubt_mark.size }

  dating = (try story.evidence(shelf)).dating
  if not dating.is_uncertain() { return none }
  doubt_mark + reasons_for_doubt(dating, shelf).join("; ")
}

fn reasons_for_doubt(dating: Dating, shelf: Shelf) -> List<Text> {
  claim if dating.is_uncertain() { result.size > 0 }
  claim every reason in result { reason.size > 0 }
  claim every flaw in dating.flaws { result.has(flaw.message) }
  claim if any when in dating.readings { shelf != :dated(when) } {
    result.last() is some(reason) and reason.starts_with("could also be ")
  }

  others = dating.readings.filter(when => shelf != :dated(when)).map(when => when.title())
  var reasons = dating.flaws.map(flaw => Text(flaw.message))
  if not others.is_empty() { reasons.push("could also be {others.join(" or ")}") }
  reasons
}

fn whole_story(story: Story, marks: Marks, shelf: Shelf) {
  article = story.article

  // This is above the part that scrolls, so that a key's effect is always in sight.
  kept_line(marks, shelf)
  ui.scroll("{article.file}:{article.line}", () => ui.column(gap: 1, () => {
    ui.column(() => {
      ui.styled_text(runs(excerpts.headline(story, shelf), Style { bold: true }))
      published = when.When.day(article.published).title()
      ui.text("Published {published} · {article.file}, line {article.line}", style: muted)
    })

    for paragraph in excerpts.body(story, shelf) { ui.styled_text(runs(paragraph, Style {})) }
    if not story.mentions.is_empty() { ui.column(() => dates_in(story)) }
  }))
}

fn dates_in(story: Story) {
  ui.label("Dates in this article", style: heading)
  for mention in story.mentions {
    dates = mention.dating.readings.map(when => when.title())
    ui.styled_text([
      Run { text: story.article.text[mention.start..mention.end], style: Style { bold: true } },
      Run { text: " → {if dates.is_empty() { "no such date" } else { dates.join(" or ") }}" },
      Run { text: if mention.dating.is_uncertain() { " (uncertain)" } else { "" }, style: doubt },
    ])
  }
}

fn runs(pieces: [excerpts.Piece], plain: Style) -> List<Run> {
  pieces.map(piece => Run {
    text: piece.text,
    style: if piece.is_phrase { phrase_style } else { plain },
  })
}
