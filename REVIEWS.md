# Reviews

## 9 January 2027, at d069313
All of this was seen in the built program, on a terminal. Articles are of Thursday 6 January 1927,
dates are in 1927 unless they say otherwise, and a slash marks where a line of the file ends.

### What I tried
- About 250 sentences such as a weekly prints. The bugs below came mostly from these.
- Broken words with each hyphen, with accents and with CR LF. In the draft, 250 random articles of
  27 lines each read just as a separate model of the ticket's rule said.
- Keeping, settling, moving and undoing; drafting twice; editing an article and putting it back; two
  runs at once; a desk that's moved, linked or cut short.
- Linked, empty, non-UTF-8 and piped files, control characters, tiny windows and the calendar's ends.
- 150,000 articles of random date words, and test/century.py. Nothing crashed, and no step took over
  six seconds.

### Bugs, worst first
In 1 to 6 a date is certain when it shouldn't be, so nothing warns the editor. README.md says that
a phrase can be misread, but none of these is among its limits.

1. **"Friday the 21st" is certain on the 7th, and isn't on the 21st, before many ordinary words.**
   - "The dance will be held Friday the 21st under the auspices of the Grange." should be on 21
     January, as it is with "at the Grange". It's only on 7 January. Kept, it's drafted under "Friday
     7 January 1927", with no note.
   - So are "will meet on Friday the 21st if it is fine", "will be held Friday the twenty-first in
     the hall" and "will be held Friday, 21st."
   - "He died Monday the 20th after a long illness." (or "of pneumonia") should be on 20 December
     1926, as it is with "at his home". It's only on 3 January. "He died on the 20th after a long
     illness." gives no date.
2. **"Friday before last" and "Saturday after next" are on the very day that they rule out.**
   - "The mill burned Friday before last." should be on 24 December 1926. It's only on 31 December.
   - "The fair will be held on Saturday after next." should be on 15 January, and perhaps the 22nd.
     It's only on 8 January.
3. **A weekday that's counted from another event is dated from publication.** README.md says that
   such days aren't read, and "on the Tuesday after Easter" rightly gives none.
   - "The fair will be held on Tuesday after Easter." is certain on 11 January.
   - "He died on Sunday before Christmas." is certain on 2 January.
   - "The election will be held on the Tuesday next after the first Monday in November." is certain
     on 11 January.
4. **A weekday that's slightly apart from its date gains a false day.** "The dance will be held
   Friday afternoon and evening, Jan. 21." names one day, the 21st. It's certain on 7 January too.
   So is the same notice with "Friday eve., Jan. 21", "Friday p.m., Jan. 21" or "Friday - Jan. 21".
5. **"Next" or "last" after a weekday is ignored before "to".** "He will leave Friday next to visit
   his son." should be uncertain on 7 and 14 January (rule 2), as "Friday next for Boston" is. It's
   only on the 7th, and certain. "He went Tuesday last to Boston." likewise loses 28 December 1926.
   "He left Tuesday last to visit his son." loses it too, and is listed on 11 January.
6. **The first of two choices is certain if a word follows "or".** NOTES.md says that any dates with
   "or" between them are all uncertain. "He died late Saturday night or early Sunday morning." is
   certain on 1 January. "He will arrive Jan. 10 or possibly Jan. 11." is certain on both days.
7. **Narrowing misses a word that has a soft hyphen inside a line.** The text has "The
   superintendent spoke", with U+00AD after "super" and no line break. Typing "superintendent"
   should find it, since that begins a word in the article. Nothing is found, though "super" finds
   it. "Today" also misses "to‐day" with a typeset hyphen (U+2010), which is dated as today.
8. **Moving a line break between words can part an article from its marks.** Keep "It burned
   today.  Nobody was hurt.", with two spaces after the full stop. Quit, break the line there, and
   start again. NOTES.md says that where lines break between words doesn't matter. The screen says
   "1 mark isn't in use", and `d` finds no items.

### Gaps that could hurt, for the owner to decide
- **Dates from words as they were broken** (NOTES.md's first question). The harm goes beyond a
  missing date, and now that the word is shown whole, nothing on the screen explains it.
  - With a typeset hyphen, "It burned sev‐/enty-five years ago today." is certain on 6 January 1922,
    and not 1852. "Fif‐/ty years ago today" is certain in 1927, and not 1877.
  - So is "fif-/ty years ago today" with a plain hyphen, if a no-break space is beside the line's end.
  - "It will be held Friday, Jan-/u-/ary 21." is only on 7 January, and certain.
- **The three-month rule has no counterpart for the future.** "The election will be held at the town
  hall on November 8." is only on 8 November 1926, and certain.
- **A verb dates a whole list of weekdays.** "He died Monday and Saturday the funeral will be held."
  is certain on 1 January, and isn't on the 8th. A comma before "and" brings the 8th back.
- **Some years aren't joined to their date.** "He was born Jan. 4 (1851)." and "He was born in 1851,
  Jan. 4." are certain on 4 January 1927.
- **A mistyped date line isn't reported.** After "Publised: 1927-01-13" or "Published 13 January
  1927", the article becomes part of the one above it, and is dated from that one's day.
- **A backup that's restored during a run is overwritten.** Copy an earlier marks.dat into the desk
  while the program is open, and press `k`. The restored marks are gone, with no warning.
- **A link in a folder to a .txt file outside it isn't loaded.** It's reported, but as "access is
  denied", and the terminal gets a message about package.stet that the editor can't act on.

## 9 January 2027, second review, at 83477bd
The code hasn't changed since the review above, so its bugs stand, and aren't repeated. All of this
was seen in the built program, on a terminal. Articles are again of Thursday 6 January 1927, and
dates are in 1927 unless they say otherwise.

### What I tried
- About 350 more sentences: passive verbs, other numbers beside a date, lengths of time, legal
  notices and headlines. All of the bugs came from these.
- Long lists and articles, with paging, `n`, `p` and narrowing; pasted text, keys in a burst,
  resizing, signals, a closed terminal and time zones.
- Saves and drafts that are cut short by a file size limit, 60 kills amid a burst of `k`, a deleted
  marks.dat, a folder or a dangling link at a draft's name, and odd desk paths. Nothing was lost.
- A draft's order and titles across New Year, and items that are dated only by their headlines.
- Odd file names, linked subfolders, form feeds, UTF-16 and bare CRs. Each was loaded or reported.
- A century in one file of 140 MB. It loaded in about six seconds. Turning 52 weeks took under four,
  and 300 presses of `k` and a draft took under one.

### Bugs, worst first
Each gives a wrong date as certain, so nothing warns the editor, and `s` can't move it. README.md
says that a phrase can be misread, but none of these is among its limits.

1. **A coming event is filed in the past if a word parts "will be" from "opened".** "Will" puts each
   of these after publication, as it does in "will be opened on Saturday".
   - "The new bridge will be formally opened on Saturday." should be an advance notice on 8 January.
     It's only on 1 January, and so is missing from its week. Kept, it's drafted as a "Later report"
     of that day, with no note.
   - "Sealed bids will be publicly opened on Jan. 14." (or "received and opened") should be on 14
     January. It's only on 14 January 1926. So is "All books must be promptly returned on Jan. 14."
   - "The library will be re-opened Monday." should be on 10 January. It's only on the 3rd.
   - A weekday doesn't rescue it. "The bridge will be formally opened Saturday, Jan. 15." is
     uncertain on 15 and 16 January 1926, and isn't in 1927.
2. **A vague month becomes an exact day, which SPEC.md says never happens.**
   - "In March the 3rd and 4th grades will give a play." should be "Sometime in March", as it is
     with "the 3rd grade". It's only on 3 March.
   - "In December the 7th and 8th grades gave a play." is only on 7 December 1926, and "In December
     5 and 10 cent goods sold well." is only on the 5th. Both should be under the month.
   - With no month, "Fire broke out on the 2nd and 3rd floors." is on 2 January. It should give no
     date, as "on the 2nd floor" does.
3. **A number just before "Jan. 5" is taken for the day, and the printed day is dropped.**
   - "The crash on Route 9 Jan. 5 hurt two." should be on 5 January. It's only on the 9th.
   - "The meeting of School District No. 4 Jan. 14 will choose a clerk." should be on 14 January.
     It's only on the 4th.
   - "The polls are open from 10 to 12 Jan. 15." should be on 15 January. It's on the 10th, 11th and
     12th, and not on the 15th.
4. **"A century ago today" is today.** "The mill burned a century ago today." should be on 6 January
   1827, as it is with "a hundred years", or else give no date (rule 8 of NOTES.md).
   - It's on 6 January 1927, the one year that the words rule out. So are "half a century", "a
     decade", "a dozen years", "a few years" and "25 yrs." before "ago today".
   - "The mill burned many years ago on Jan. 4." is on 4 January 1927.
   - "Five and twenty years ago today" should be in 1902. It's only in 1907.
5. **A day ignores the week, month or year that its own sentence gives it.** Each should be on the
   day that's meant, or at least be uncertain, as "In 1851, on March 4" is.
   - "Next week the club will meet on Friday." means 14 January. Its only day is the 7th.
   - "Last week the club met on Tuesday." means 28 December 1926. Its only day is 4 January.
   - "Last month the club met on the 3rd." means 3 December 1926. Its only day is 3 January.
   - "In 1902 he died on Jan. 4." and "He fell ill in 1902 and died the following year on Jan. 4."
     are both on 4 January 1927, against rule 8.
   - "The dance will be held Friday, two weeks from now." means 21 January. Its only day is the 7th.
6. **The verb "last" is read as in "last Friday".** "The sale will last Friday and Saturday." should
   be on 7 and 8 January. It's only on 31 December 1926 and 1 January. "The revival will last Monday
   through Friday." is on 27 to 31 December 1926, and not 10 to 14 January.
7. **Hours after a date become further days.** "The supper is Feb. 4, 5-7 p.m." names one day. It's
   on each of 4 to 7 February, though the same notice with "Feb. 3" is right. Likewise "Jan. 5, 6 to
   8 p.m." gains the 6th.

### Gaps that could hurt, for the owner to decide
- **"The week of" a date is an exact day.** "Court will sit sometime in the week of March 7." is
  certain on 7 March, and isn't under "Week of 7 Mar". A test expects the day for a like phrase.
- **A headline's "march" is a month.** "SCOUTS MARCH 10 MILES" is certain on 10 March, and "Veterans
  Refuse to March" is certain under March.
- **A year in words isn't read.** "He was born on the fourth day of January, eighteen hundred and
  fifty-one." is certain on 4 January 1927.
- **A street number is a year**, as README.md warns of counts. "The club will meet Jan. 14, 1130 Elm
  street." is only on 14 January 1130, and certain.
- **Narrowing doesn't take "æ" or "œ" for two letters, or "ø" for "o".** "Encyclopaedia",
  "manoeuvres" and "soren" miss "Encyclopædia", "manœuvres" and "Søren".
