# This Week in Past Years

This program helps the editor of a weekly paper write a column about what happened 25, 50 and 100
years ago. An archive is kept by the day that each article was printed, but the column needs the day
that things happened. So the program reads your old articles, turns phrases like "last Tuesday" into
dates, and files each article under the dates that it speaks of.

You browse those dates in a terminal. A day shows its advance notices beside its later reports, with
the dating phrase highlighted. You keep the entries that you want, and the program gathers them into
a draft, with their sources.

A phrase that could mean several dates is listed under each, and is marked uncertain until you
settle it. Where it's in doubt, the program lists one date too many, since you can dismiss a date
but can't find a missing one. It can still misread a sentence, so read the highlighted words before
you print a date.

## From the sample archive to a column
Build the program, and start it on the sample archive. `--week` chooses the column's week, which is
otherwise this one. `--desk` names a folder for your marks and drafts, which is made if it's
missing.

    stet build -o past-years
    ./past-years sample --week 2027-01-08 --desk desk

1. The first screen has that week 25, 50 and 100 years ago, and then every year in the archive.
   Press Down twice to reach "100 years ago", and press Enter.
2. You now see the days of 4 to 10 January 1927 that have articles. Press Down twice to reach "Sat 8
   Jan", and press Enter.
3. That day has two advance notices and two later reports. Press Down to select this entry:

       6 January 1927  Fire at the Woolen Mill
       … the third of last month. Mr. Abbott expects to have the looms running
       next Saturday.
       ? uncertain: could also be Saturday 15 January 1927

4. On a Thursday, "next Saturday" may mean the 8th or the 15th. Press `s` to settle it on the 8th,
   and `k` to keep it for the column.
5. Press Left twice to go back to the first screen. Press `d` to write the draft, and `q` to quit.

The draft is in `desk/column-2027-01-04.txt`, which is named for the column's Monday:

    100 years ago: 4–10 January 1927

    Saturday 8 January 1927
    Fire at the Woolen Mill
    Advance notice, published 6 January 1927 (sample/1926-1927.txt, line 20)
    Fire broke out yesterday in the picker room of the woolen mill, and was checked only by a line of buckets from the race. The mill was inspected on the third of last month. Mr. Abbott expects to have the looms running next Saturday.
    Settled by you

### Your own archive
In place of `sample`, name any number of files, or folders of `.txt` files. A file is UTF-8 text,
and holds one article or many. Each article begins with its publication date. The next line is its
headline, and blank lines separate its paragraphs.

    Published: 1927-01-06
    Fire at the Woolen Mill
    Fire broke out yesterday. The mill was inspected on the third of
    last month, and should be running again next Saturday.

That article is filed under 5 January, under 3 December 1926, and, marked uncertain, under both 8
and 15 January. Each of those is an entry, which you can keep by itself.

### Keys
| Key | What it does |
|-|-|
| Up, Down, Page Up, Page Down, Home, End | Move |
| Enter or Right | Open a year, month, day or article |
| Escape or Left | Go back |
| `n`, `p` | Turn to the next or previous year, month, day or article |
| `/`, `c` | Narrow by words, or clear them |
| `[`, `]` | Look back from an earlier or a later week |
| `k` | Keep an entry for the column, or let it go |
| `s` | Settle an uncertain entry on this date, or undo that |
| `d` | On the first screen or an anniversary, write the week's draft |
| `!` | On the first screen, list anything that couldn't be loaded, and marks that aren't in use |
| `q` | Quit |

## What is proved, and what is only tested
What's proved holds for every input, while what's tested has been tried on many. In short, the
proofs cover most of working out a phrase's dates, listing the articles under them, and choosing a
draft's items. Finding the phrases in English text is only tested, and can give a wrong date.

### Dates
These are proved, once a phrase has been recognized:
- It's counted from its own article's publication day. "Yesterday", "ten days ago", "last month",
  "two months ago", "next year" and "the third of last month" come out exactly, across any month end
  or leap year. So does "a year ago Feb. 29", if that year has one.
- "Next Friday", "Tuesday week", "Tuesday of last week", "last week", "this weekend", "in March",
  "Jan. 14" and "on the 3rd" each give every date that the rules here and in NOTES.md allow, and no
  other.
- "Jan. 14" within three months of publication is that day alone, unless other words bear on it. A
  plain verb just before it says whether it's past or coming, so in a paper of 6 January, "died Jan.
  14" is in the year before. After other words of the past, a date that's over 31 days ahead is
  listed a year earlier too.
- "Two days before" or "after" a day is just so far from each of that day's readings.
- A weekday beside a date chooses among its readings. If it fits none, the date and the nearest such
  weekday are both given, and are uncertain. That goes for "tomorrow (Friday)" too.
- A month or a date with a numbered year comes out the same whenever it was printed, and "March 4,
  1851" is that very day. "In 1851, on March 4" has that day and those of "March 4", and no other.
- In "Next week the club will meet on Friday", the phrase after the opening words has all of its
  usual dates and all of those within that week, and no other. It's only certain of a date that it
  has both ways. That goes for any such opening, but finding it, and working out what the phrase
  says within it, are only tested. The other lines here are about each way alone.
- A vague week, month or year never becomes an exact day, and "the 31st of last month" gives only
  the month if that's too short.
- Each day of "next Monday to Friday", "Monday to Friday of last week" or "Monday to Friday, Jan.
  14" is counted exactly from the end that the words date. Working out how many days to count, from
  the two weekdays, is only tested.
- A span of dates that's listed in full is filed under every day from each reading of its first date
  to the day that its last date names, and no other. That covers "Jan. 10 to 14", "Jan. 30 to the
  2nd" and "a year ago Feb. 27 to March 1". It's listed in full if each reading has such a last day,
  within 31 days, and its first date is no misprint. A move between two such dates has only its
  ends. Any other move is only tested.
- Where a span has only its ends, the first date's year takes no reading away from the last date,
  and makes it uncertain if it adds one. Finding that further reading is only tested. So is which
  readings the last date keeps after words of the past.

### What's loaded and shown
These are proved:
- Every line that begins with "Published:" gives an article with that date, or is reported. With a
  real date and a headline below it, it gives an article. Finding any other date line, and joining
  an article's lines into its text, are only tested.
- Each file that's found in a folder is read or reported, unless it's hidden or was read already.
  Reading it adds all of its articles and reports. Telling which files are hidden, loading none
  twice, and reporting a subfolder that can't be read are only tested.
- Each list of years, months, days or articles has just the articles that are filed below it, among
  those that match your words. With no words, every article can be reached from the list of years,
  under each of its dates.
- An article printed before a day is an advance notice, and one printed after it is a later report.
- A phrase is uncertain just when it has two different dates, or something else casts doubt on it.
- An entry, which is an article under one date, is settled just when one of its phrases is settled
  on that date. It's ruled out just when all of its phrases for that date are settled elsewhere.
  Otherwise it's uncertain just when all of them are.
- In a list of entries, just those that are settled, ruled out or uncertain have a note. An
  uncertain one's says "uncertain", and gives a reason. The rest of a note, including the dates that
  it names, is only tested.
- A headline, a paragraph or an excerpt is a stretch of the article's own text, changed only where a
  broken word was found. An excerpt has its whole phrase, unless that's in the headline. That no
  paragraph is left out or cut short, and that no excerpt stops inside a word, are only tested.
- Just the phrases for the entry's date are highlighted. One that's settled elsewhere isn't, unless
  the entry is ruled out.
- An article's dates are those of its text as it's shown, with its broken words whole, and each
  phrase is placed on the same words in the text as it was printed. Finding the broken words, losing
  no letter of them, and which hyphens stay are only tested.
- No day falls between one week's anniversary and the next week's, and an anniversary lists just the
  days and weeks that touch it.

### Marks and drafts
These are proved:
- A change to an article's marks reaches just the articles with the same publication day and text.
  Keeping changes only that date. Settling lets nothing go that's kept, and touches no phrase that
  can't mean that date. Which of the others it settles is only tested.
- Moving an earlier version's settlement to the phrase that now has its words changes nothing that's
  kept, and no settlement that's in force. Which phrase it moves to is only tested.
- A change to your marks takes effect only once it's saved. That a failed save leaves `marks.dat` as
  it was is only tested. So is that marks read back, outlast a kill or a power cut, and are listed
  when they aren't in use.
- Saving marks replaces no file but `marks.dat`, and a draft is only saved under a free name.
- For each anniversary, a draft's items are just the kept entries that touch it and aren't ruled
  out. Identical articles count once, by the first of them that has the date. Each item begins with
  its date as the screen gives it, and ends with the entry's note, if there is one. Their order,
  sources and paragraphs, and joining them into a file, are only tested.

### What's only tested
The rest of the screen is only tested: that each key does its job, and that what was loaded and
worked out is all drawn, under the right heading and in the right colors. That includes the notes
and the list of dates on an article's own page.

Finding the phrases in English text is only tested too. That covers where a phrase begins and ends,
finding every day of a run, joining the ends of a span, telling a count from a day, joining a
weekday or a year to its date, and noticing verbs, words of the past, "or", "about", "her" and
"postponed from". It goes by rules of thumb, so it can miss a phrase, or misread one and give a
wrong date as certain.

So are a day, week or month that's shifted by a longer unit, as in "fifty years ago this week",
matching words, the order and counts of the rows, refusing a desk, and that the program doesn't
crash.

Two things are enforced as it runs: it can't write outside the desk, and it reads only what you name
and the time zone.

To check all of this, run `stet prove --thorough` and `stet test --thorough --scripts`. The tests of
where a sentence is filed are in src/filing, with a file for each subject.

## Finer rules and limits
Each subject has its rules first, and then a list of its limits. The examples are from a paper of
Thursday 6 January 1927. Many of the limits give a wrong date as certain, so nothing warns you, and
`s` can't move it. [NOTES.md](NOTES.md) has the remaining rules, such as when else a phrase is
uncertain.

### Files
A file that's reached twice, by name, folder or link, is loaded once, under its first name. Two
separate files with the same text both load.

A century of issues (104,000 articles, 140 MB) takes about 550 MB of memory. On four idle cores it
loaded in 3 to 4 seconds when it was last measured, but it has taken 6 to 9 at other times. After
that, opening a page takes up to about a tenth of a second.

- A line of prose that begins with "published:" ends its article. The rest is left out, and is
  reported as having a bad date.
- A mistyped date line, such as "Publised: 1927-01-13" or "Published 13 January 1927", isn't
  reported. Its article becomes part of the one above, and is dated from that one's day.
- A link in a folder to a file outside it isn't loaded, and is reported as "access is denied". The
  terminal also gets a message about package.stet, which you can ignore.

### The desk
`k`, `s` and `d` need a desk, which has your marks in `marks.dat`. The program exits with 1 if the
desk is damaged, is in use by another run, or is, holds or lies inside a path of the archive. Each
change is saved before it's shown. If it can't be, the screen says so and nothing changes.

`k` works on an entry, or the article opened from it, under a day, a week or a month. `s` works
there and under a year. It settles the entry's uncertain phrases on that date, and each day of a run
by itself. Under their other readings the article stays listed, and goes by its remaining phrases.
With none left it's "Ruled out", and `s` there moves the settlement.

In a past year, the column's week is the same calendar dates as its Monday to Sunday, whatever
weekdays they were then. A draft has each kept entry whose day, week or month touches one of those
three weeks, unless it's ruled out, whatever words you've typed. An item has its date, headline and
source, the paragraphs that give that date, and any note. If a draft's name is taken, it gets `-2`,
`-3` and so on.

A mark goes by its article's publication day and text, so you can rename, join or split your files,
and identical articles share marks. If you change an article's text, its marks stay in the desk and
the first screen counts them, until that text returns. It also counts a mark whose date the program
no longer reads in its article.

- A line's end counts as one space, so breaking a line where there were two changes the text.
- If you restore an earlier `marks.dat` during a run, your next mark overwrites it with no warning.

### Broken words and narrowing
A word is broken if a line ends with a letter and one hyphen (plain, typeset or soft), and the
paragraph's next line begins with a lower-case letter. It's shown whole on every screen and in the
draft, and narrowing finds it whole or by its parts. Its hyphen stays only after "twenty" to
"ninety". Dates are read from the words as they're shown.

- A compound that's broken at its own hyphen loses it, and may lose its date. "Well-known" becomes
  "wellknown", and "the Friday-night dance" becomes "the Fridaynight dance", which has no date.
- Narrowing doesn't find a whole word across a soft or typeset hyphen inside a line, so "today"
  misses "to‐day" if its hyphen is typeset. It doesn't take "æ" or "œ" for two letters, or "ø" for
  "o".

### Which phrases are read
| Filed under | Phrases such as |
|-|-|
| A day | yesterday, to-morrow, last night, next Friday, Tuesday week, Tuesday of last week, ten days ago, a week from today, two days before yesterday, the third of last month, the 4th inst., Friday the 21st, Jan. 14, March 3-5, 1902, March 4 in the year 1851 |
| Each day of a run | next Friday and Saturday; Monday, Tuesday or Wednesday; Monday to Friday of last week; Friday & Saturday, Dec. 31 & Jan. 1; Sunday-Monday-Tuesday, Jan. 16-17-18 |
| Each day of a span | January 10 to January 14; Jan. 30-Feb. 2; the 10th to the 14th of January; Monday, Jan. 10, to Friday, Jan. 14; next Monday-Friday; Monday to Wednesday, Jan. 17 to 19 |
| "Week of …" | last week, a fortnight ago |
| "Sometime in" a month | last month, in March, the end of December, two months ago |
| "Sometime in" a year | next year, in 1902, fifty years ago |
| "No date given", in the month it was printed | an article with no such phrase |

Every date is taken as Gregorian, and an article as written on the day it was published. The program
doesn't read feasts (Christmas), seasons, dates all in figures (3/4/27), or short weekdays (Tues.).

- "The week of March 7" is certain on 7 March, and isn't under that week.

### Days that are counted from another event
A day such as "the following Monday" or "the Tuesday after Easter" gives no date, within these
limits.

- With no "the", "on Tuesday after Easter" and "on Sunday before Christmas" are dated from
  publication, as if they said only the weekday. So is "the Tuesday next after the first Monday".
- A year such as "the following year" hides the date after it, but a week or a month doesn't. "The
  following week on Friday" and "that month on the 3rd" are counted from publication. So is "two
  years later on Jan. 4".

### Years
The program doesn't guess at a year. A month or a date gives no date if it's followed by "of" or
"in" and then "that year", "the same year", "the following year", "the next year" or "the previous
year", or by a year that's cut short ('51). Nor does "the following year on Jan. 4". The article's
other phrases still count.

When only "on", with or without a comma, stands between a year and a date that has none, the date is
listed both in that year and as usual, and is uncertain under each. The words can't tell "In 1851,
on March 4, he was born" from "The firm, founded in 1880, on January 3 opened a store".

A number is taken for a year only from 1000 to 2199, and not before one of a few nouns, such as
"people" and "dollars".

- Any other count in that range may be taken for a year. "The end of December 1200 families" is
  under December 1200, and "Jan. 3, 2000 bushels" is certain in 2000.
- So may a street number, as in "Jan. 14, 1130 Elm street".
- Some years aren't joined to their date. "Jan. 4 (1851)", "in 1851, Jan. 4" and "the fourth day of
  January, eighteen hundred and fifty-one" are certain in 1927.

### A week, month or year that opens a sentence
An opening week reaches its sentence's next dating phrase if that's a plain weekday. So does a month
if it's a day with no month, and a year if it's a date that has none. That phrase, with its run or
span, is listed both within the opening and as usual, and is uncertain if those differ. So "Next
week the club will meet on Friday" is under that week and on both Fridays.

- An opening reaches no further. "Next week it meets on Monday and on Friday" lacks next week's
  Friday, and "In 1902 or 1903 he died on Jan. 4" is certain in 1927. So is "He was born in 1851 and
  died Jan. 4", since only a sentence's opening counts.
- It reaches no other kind of phrase. "In 1902 he died in March" is certain in March 1926, and "Next
  month the club will meet on Friday" is certain on 7 January.
- "Last week he fell ill and died on Tuesday" gains a false day.

### Past or coming
A month or a date with no year is certain within three months of publication. But if it begins over
31 days ahead, it's listed a year earlier too, and is uncertain under each, when the earlier words
of its sentence include "was", "were", "had", "since", "last" or a plain verb of the past, and no
"will" or "shall". A weekday beside it still chooses.

- That's only a rule of thumb. "The sale was put off to Feb. 7" gains a false day, while "he was
  born Feb. 6", "born March 4, he was a farmer" and "Will Smith was born March 4" are certain for
  the coming one.
- It has no counterpart for the future. "The election will be held at the town hall on November 8"
  is certain in 1926.
- A verb dates a whole list. "He died Monday and Saturday the funeral will be held" is certain on 1
  January, and isn't on the 8th, unless there's a comma before "and".
- A verb of the past isn't joined to its "be" across other words than an adverb in "-ly", "re-", or
  verbs and "and". So "will be again opened on Saturday" is on the Saturday before.

### Weekdays
After "her", a phrase with "last" or "next" is dated as usual and is marked uncertain, since the
words can't always tell "a party for her last Tuesday" from "her last Sunday in the parish". "His
last Sunday" gives no date.

- "Smith's last Sunday in the parish" is dated like "dinner at Smith's last Sunday".
- The verb "last" is read as in "last Friday". "The sale will last Friday and Saturday" is certain
  in the week before.
- "Friday before last" and "Saturday after next" are on the very day that they rule out.
- "Next" or "last" after a weekday is ignored before "to". "He will leave Friday next to visit his
  son" is certain on 7 January, and isn't on the 14th.
- Only times of day and "on" may part a weekday from its date. "Friday at the hall, Jan. 21" is on
  the nearest Friday too, as is "Friday - Jan. 20", where the weekday doesn't fit. But "will speak
  Monday on March 4" is taken for one date with a misprint.

### Spans, lists and choices
A span of dates has only its two ends if it has over 31 days, or if an end has the wrong weekday or
doesn't exist. So has a move: "moved", "changed", "postponed", "deferred", "adjourned" or "put off",
then perhaps what was moved or for how long, and "from". A span of weekdays needs a week, dates, or
words before it that place it, such as "next" or "was held". In "open Monday to Friday", only the
ends are dated. Weekdays with only commas between them need a week or dates to be a list.

If a span has only its ends, and only its first date is given a year, the last is listed both as the
first such day after the start and as usual, and is uncertain if those differ. So "from Dec. 30,
1901, to March 2" ends in 1902 or in the paper's own time. A move of up to 31 days just ends after
its start. After words of the past, a span's last date isn't listed a year earlier if that's before
every reading of its first, but a move's is.

Dates with "or" between them are all uncertain, as in "March 4 or 5" and "today or tomorrow", within
the limit below.

- A span whose last day is only a number keeps the days between, though an end is misprinted, as in
  "Feb. 27 to 30" and "Tuesday, Jan. 10 to 14".
- A first day with no month isn't always read. "From the 30th to the 2nd of February" is only on the
  2nd, and "from the 10th to the 14th" gives no date. Nor does "from 1890 to 1895".
- An em dash before a month joins nothing, so "Jan. 30—Feb. 2" has only its ends. One before a
  number may join too much, as in the dateline "Jan. 3—14 on the train were hurt".
- A word after "or" can hide the choice. "He died Saturday night or early Sunday" is certain on the
  Saturday, and "Jan. 10 or possibly Jan. 11" is certain on both days.

### Days and other numbers
The words can't settle "Friday the first of a series", so "first" to "twelfth", in words, are only a
day before punctuation, "at" or a month. Any other ordinal after "on the", or after a weekday and
"the" or a comma, is a day before punctuation, a preposition or a conjunction. Before "of" it needs
the weekday.

- That misses some days. "Friday the fourth in the hall", "Friday 21st" and "Friday the 21st proved
  wet" are on the nearest Friday, and "on the 20th of pneumonia" has no date.
- It invents others, as in "Friday the 21st of a series" and "on the 18th over par". "Won on
  Saturday, 21st in the league" is dated by the 21st.
- A count can pass for a day, so "by March 20 men were hired" is certain on 20 March.
- In a headline, the verb "march" is taken for the month. "SCOUTS MARCH 10 MILES" is certain on 10
  March, and "Veterans Refuse to March" is under March.
- A number just before a date is taken for its day. "Route 9 Jan. 5" is only on the 9th, and "open
  from 10 to 12 Jan. 15" is on the 10th to the 12th.
- Hours can become further days. "Feb. 4, 5-7 p.m." is on each of 4 to 7 February.
- A list of days is lost if its last looks like a count, as in "on the 3rd and 4th drew crowds".

### Lengths of time
A length of time is counted in days, weeks, fortnights, months or years.

- "Ten to fifteen years ago" is only under fourteen to sixteen, and the parts of "two years and
  three months ago" aren't added up.
- "Tomorrow week", "the week after Monday" and "a month before Jan. 3" stay on the day that they
  name.
- No other length is read, but the day after it is. "A century ago today" is certain on 6 January
  1927, as it is with "a decade", "a dozen years", "a few years" or "25 yrs.", and "many years ago
  on Jan. 4" is in 1927 too. "Five and twenty years ago today" is in 1907.
- "Friday, two weeks from now" is on the nearest Friday, and under the week that's meant.
