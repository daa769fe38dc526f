# Notes

The rules on dates are about the phrases that the program recognizes, and it can miss or misread
one. A name in brackets is the heading in README.md that has a rule's known limits.

## Rules that must always hold
1. A phrase like "yesterday" is counted from the day its own article was printed, and comes out
   right across month ends and leap years.
2. A phrase that could mean several dates is under every one of them, and is marked uncertain until
   I settle it. Wherever an entry is uncertain, its note says why. (Past or coming; Weekdays)
3. A vague month is never turned into an exact day, and a day that doesn't exist is never moved to
   one that does. (Days and other numbers)
4. A date that's given another year is never counted from the publication day. If the words leave
   open whether a year, a month or a week goes with it, it's listed both ways. (Years; Lengths of
   time; A week, month or year that opens a sentence)
5. A run of weekdays, or a span that's listed in full, has every one of its days and no other,
   however it's punctuated, and across month ends and leap days. Each weekday is under a date that
   has that weekday. (Spans, lists and choices, which also says when a span has only its ends)
6. A day shows every article that points to it: those printed before as advance notices, and those
   printed after as later reports.
7. An article reads the same on every screen and in the draft: as it was printed, except that a
   broken word is whole, with no letter added or lost. Its dates are those of the words as they're
   shown, and the words that are highlighted are those that gave the date.
8. No article goes missing without my being told, and no mark hides one. Every article is loaded
   once, and shown whole, under the right heading. (Files)
9. Nothing that I keep or settle is lost, or lands on another article, even if the program is killed
   or my files are rearranged. Each change is saved before it's shown. (The desk)
10. A draft has just what I kept for that week, and never gives a date as surer or more exact than
    the screen does.
11. Nothing is written outside the desk, and my articles and my drafts are never changed.

## Other rules

### Weekdays and weeks
- "Last Tuesday" and "next Friday" mean the nearest such day. If that's in the paper's own week
  (Monday to Sunday), or only a day away, they may also mean the one a week further off. (Weekdays)
- "This Friday" is the one in the paper's week, or if that has gone by, that one or the coming one.
- A weekday by itself, or "on the 3rd", may be the one before publication or the one after.
- "Tuesday week" is a week further from publication than "Tuesday". The paper's own day moves both
  ways, unless a verb settles it. "A week next Tuesday" is "a week from next Tuesday".
- "Tuesday of the past week" and "March 4 of the past year" are dated as they are with "last", and
  "of the coming" as with "next". "The current" week, month or year is this one.
- "Tuesday, last week", "last week, on Tuesday" and "last month on the 3rd" are dated as they are
  with "of". They aren't joined if either part goes with other words, as in "Tuesday, last week's
  paper said", "Tuesday, next week on Friday", "last week, on Tuesday next" or "last month, on the
  3rd of March".
- "Sunday of last week", or "last week" in a Sunday paper, is read both with weeks that begin on
  Sunday and with weeks that begin on Monday.
- A weekend is under its Saturday and its Sunday, and is uncertain.

### A weekday beside its date
- A weekday stands beside its date if only times of day, "on" or both part them, or if it's in
  brackets after "this", "today", "tonight", "tomorrow", "yesterday" or "last night". So it does
  across a dash, if it fits one of that date's readings. Weekdays that each have times of day pair
  with their dates if there's one for each.
- Dates after a list pair with its weekdays in order. If they run out, each weekday that's left goes
  with the last date. But "March 31-April 2" after three weekdays gives the first and the last.
- Dates after a span of weekdays are those of its ends, and a single date is its last day's. If that
  one has the wrong weekday, the rest are counted back from the weekday, and all are uncertain.

### Months, and which side of publication a date is on
- A month or a date with no year that's over three months off may be the one before or the one
  after. "Last March" and "next March" may skip a March that's in the same year and within three
  months.
- A plain verb just before a weekday, a month or a date, as in "died Monday" or "will be held on
  July 4", settles which side it's on. After any form of "be", it may have an adverb in "-ly",
  "re-", or other verbs and "and" before it, as in "will be received and publicly opened". (Past or
  coming)
- The year-earlier reading after words of the past reaches a rough date, a choice of dates, a full
  span by its first date, each end of any other span, and whatever is counted from a date, except by
  "ago". It doesn't reach a date after a year and "on", or a 29 February that the year before lacks.
- If a span's last date loses that reading, a weekday that fitted only that year is taken for a
  misprint. It only loses one after words of the past, so in January 1927 "it is closed from Dec. 20
  to June 2" is uncertain on 2 June 1926 too.
- A sentence ends with its paragraph, or at ".", "?" or "!" before a capital or a number. After an
  initial or a short form such as "Mrs." or "p.m.", it takes a word such as "The" or "He" to end it.
- A day that doesn't exist, such as 30 February, is under its month and is uncertain.
- A day just after "about" or "around" stays where it is, and is uncertain. That goes for "about
  next Tuesday" too, but not for "about yesterday's fire".
- "The first Monday in March", or "the 1st Monday", is only filed under March.

### Years, openings and other events
- A year may follow its month or date after "in", "in the year" or "A. D.". If a day has no month,
  as in "on the 4th in 1851", only the year is filed. (Years)
- The year at the end of a list of months or dates is that of them all, allowing for a New Year.
- The year before "on" and a date may also be "last year" or "ten years ago". If that year is the
  one that the date has anyway, it's certain. It doesn't reach a date that its own words place, as
  in "on March 4 last".
- These are counted from another event, and give no date: "Tuesday of that week", "Friday the 21st
  of that month" (or "of said month", "of each month" and their like), "the following March 4", "the
  previous December", "March 4 the following year", "March 4 in the year of the flood", and a date
  after such a year and "on". If such a year opens the sentence, its next date is dated as usual,
  but uncertain. (Days that are counted from another event)
- A sentence opens with a week, a month or a year if only small words such as "in", "early", "but"
  or "the spring of" come first. "Since", "until", "before", "after" and "by" aren't among them. A
  capital after a dateline's dash or a colon opens one too. "In January 1902" also gives its year.
- An opening doesn't reach a day after "and on". Each day of a run that it reaches is certain or not
  by itself. An opening week is that of a span's first day, and gives it the days between.

### Lists
- In a list of weekdays that ends with "and" or "or", each day is dated as if it stood alone with
  the words that the list shares. "Monday, and Friday" is taken for two clauses, unless the sentence
  ends there or with a week.
- In a list of months, years or days with no month, the word before the first does for them all, as
  in "in March, April and May". If words put the first month on one side of publication, the rest
  are on that side too.
- Between weekdays or dates, "&" means "and". "Until", "till", "through", "thru", a hyphen and an en
  dash mean "to". But three or more that are joined by dashes, all spaced alike, are a list.
- Between a date and a day's number in figures, an em dash or "--" is a hyphen. It isn't before an
  hour or a plain count, as in "Jan. 3—8 p.m." or "Jan. 3—14 men". (Spans, lists and choices)
- A run of weekdays, or a span that's listed in full, is highlighted whole. In any other span, each
  end that has its own month is highlighted by itself.

### Spans
- "Monday to Wednesday of last week" is counted back from the last day, and the week is that day's.
  With the week before it, as in "next week Friday to Monday", the week is the first day's. "Monday
  to Monday" is eight days.
- A span of weekdays with no week or date goes by the words before it. With "last" or a plain verb
  of the past, its last day is dated as if it stood alone, and the rest are counted back. With
  "next", "this" or a plain verb of the future, its first day is, and the rest are counted forward.
  If that day is uncertain, they all are. "From" may stand between the verb and the span.
- "Saturday noon until Saturday night" is one day, and "Friday to Saturday's game" is no span.
  Nothing is filled in between two lists or two spans, as in "from Jan. 10-11 to Jan. 17-18".
- A span of dates with no year takes its years, and any doubt, from its first date. The last date's
  weekday may choose among them. A last date with no month is the next day with that number. If
  every reading ends on the same day, having several casts no doubt on that day.
- "A year ago" and "in 1851, on" give a span's first date a year too. The last date of a span with
  only its ends doesn't follow that year if its own words place it, as in "to March 2 last".
- A length of time just before "from" and a span or a move, of dates or of weekdays, only says how
  long it is. So "a week from Jan. 10 to 17" begins on the 10th.

### Days and counts
The limits of all these are under "Days and other numbers" in README.md.
- A further number after a date, as in "Jan. 10 to 14" or "Jan. 10, 17 and 24", is a day if
  punctuation or a small word such as "on" or "if" comes next. So is the 14 in "the Jan. 10-14
  revival". Before any other word, as in "Jan. 3 and 12 were hurt", it's taken for a count.
- After "month of", or a part such as "end of", "close of" or "half of", a month stays a month,
  whatever count follows. "Week end of" is the weekend, and isn't one of those.
- After "in", "during" or "throughout", a month's number is a day only if it stands by itself, as in
  "sworn in March 4 at noon". It's a count in "in March 4 to 6 men" or "in March 4 or more".
- There, or with no month, numbers of one kind in a list or a range are all counts if the last is,
  as in "on the 2nd and 3rd floors". The kinds are "3", "3rd" and "third". Ordinals go so after
  "last March" or "since March" too. There's no list in "on the 3rd, 5th grade pupils sang", "on the
  3rd, and the 4th grade sang" or "on the 3rd to the 5th floor".

### Lengths of time
The limits of all these are under "Lengths of time" in README.md.
- "March 4, fifty years ago" and "Tuesday a week ago" are dated as they are with the "ago" first. A
  weekday beside such a date isn't checked. After a comma, the clause has to end at "ago".
- With "a year ago" or its like, it's the year that is reached that decides whether there's a 29
  February, which days a span has, and which weekday its last date should be.
- "About ten days ago" is under nine, ten and eleven days ago, and is uncertain.
- Only the last part of "two years and three days ago", "2 1/2 years ago" or "10-15 years ago" is
  counted, and it's uncertain. "$5 a week from Monday" and "twice a day from Monday" are on Monday.
- Days or weeks, "the day" or "the night", "before" or "after" a day are counted from each of that
  day's readings, and a verb before the count settles nothing. "Two days after Monday's fire" and
  "eight hours a day after Monday" stay on Monday. Of a span of dates, only the first is moved.
- "For ten days after Jan. 3" may say when or how long, so it's uncertain on the 3rd and the 13th.

### Files and typesetting
- Files can be joined. A byte order mark before "Published:" is ignored, and "Published: 1927-01-07"
  begins an article even at the end of a line of text. On a line of its own, it may lack its colon.
- In a folder, names that begin with a dot are passed over without a report.
- The program exits with 1 if a path that's named can't be read, or if no article is found.
- In a phrase, a ligature is read as its letters and a soft hyphen is passed over. A word that the
  phrase depends on may have one plain or typeset hyphen, as "to-morrow" does.
- In finding a broken word, spaces of any kind at the ends of lines don't matter, and a letter may
  have a combining accent. The "twenty" to "ninety" that keeps its hyphen may be in capitals, have a
  ligature or be broken itself, and a soft hyphen there is shown as a plain one.

### The screen
- An article that was printed on the day itself is under "Printed at the time", between the notices
  and the reports.
- An anniversary lists no vague month or year.
- Each word that's typed has to begin some word in the article. Case and accents don't matter.
  (Broken words and narrowing)
- What a key has to say stays on the screen until the selection or the page changes.

### Marks and drafts
- The desk is made only once the archive has loaded. Links are followed in telling whether it
  overlaps the archive. If it's moved or replaced during a run, nothing more is saved.
- A mark goes by its article's text with the hyphens as they were printed, so where a line breaks at
  a single space doesn't matter. Copies that differ only in whether a line ends at the hyphen of
  "well-known" share their marks, and an item reads as the first that has its date does. (The desk)
- If a later version joins a settled phrase to other words, the settlement stays with it, so long as
  it still has that date. Otherwise it isn't in use. Only one holds on any phrase.
- `s` moves a settlement only from an entry that's ruled out. If the entry has other phrases, it
  settles just those. Undoing a settlement that was moved leaves the phrase uncertain.
- An entry that's certain by one phrase can still have its uncertain ones settled, and then says
  "Settled by you". With none to settle, `s` says so.
- "Ruled out" gives each date once, earliest first. Such an entry can be kept, and stays kept.
- In counting marks that aren't in use, all that's settled on one date in one article is one mark.
- A headline isn't one of the paragraphs that a draft quotes.
