# This Week in Past Years

Browses a weekly paper's archive by when events happened. It turns phrases like "last Tuesday" into
dates, and opens a day into its advance notices and its later reports, with the phrase highlighted.

    stet build -o past-years
    ./past-years sample --week 2027-01-08 --desk desk

Name any number of files, or folders of `.txt` files. A file that's reached twice, by name, folder
or link, is loaded once, under its first name. Two separate files with the same text both load.

Without `--week` it starts at this week. The first screen has that week 25, 50 and 100 years ago,
and then every year in the archive. In a past year, "this week" is the same calendar dates as this
Monday to Sunday, whatever weekdays they were then.

| Key | What it does |
|-|-|
| Up, Down, Page Up, Page Down, Home, End | Move |
| Enter or Right | Open a year, month, day or article |
| Escape or Left | Go back |
| `n`, `p` | Turn to the next or previous year, month, day or article |
| `/`, `c` | Narrow by words, or clear them |
| `[`, `]` | Look back from an earlier or a later week |
| `k` | Keep an entry for the column, or let it go |
| `s` | Settle an uncertain entry on this date, or undo that |
| `d` | On the first screen or an anniversary, write the week's draft |
| `!` | On the first screen, list anything that couldn't be loaded, and marks that aren't in use |
| `q` | Quit |

## The desk
`k`, `s` and `d` need `--desk FOLDER`, which is made if it's missing. It holds your drafts, and your
marks in `marks.dat`. The program exits with 1 if the desk is damaged, is in use by another run, or
is, holds or lies inside a path of the archive. Each change is saved before it's shown. If it can't
be, the screen says so and nothing changes.

- **Keeping.** `k` works on an entry, or the article opened from it, under a day, a week or a month.
- **Settling.** `s` works there and under a year. It settles the entry's uncertain phrases on that
  date, and each day of a run by itself. Under their other readings the article stays listed, and
  goes by its remaining phrases. With none left it's "Ruled out", and `s` there moves the
  settlement.
- **The draft.** `d` writes `column-2027-01-04.txt`, named for the column's Monday, or `-2`, `-3`
  and so on if that's taken. It has each kept entry whose day, week or month touches one of the
  three anniversaries, unless it's ruled out, whatever words you've typed. An item has its date,
  headline and source, the paragraphs that give that date, and any note.

A mark goes by its article's publication day and text, so you can rename, join or split your files,
and identical articles share marks. If you change an article's text, its marks stay in the desk and
the first screen counts them, until that text returns. It also counts a mark whose date the program
no longer reads in its article.

## Articles
Files are UTF-8 text, and hold one article or many. Each begins with its publication date. The next
line is its headline, and blank lines separate its paragraphs.

    Published: 1927-01-06
    Fire at the Woolen Mill
    Fire broke out yesterday. The mill was inspected on the third of
    last month, and should be running again next Saturday.

That Thursday's article is filed under 5 January, under 3 December 1926, and, marked uncertain,
under both 8 and 15 January. Where it's in doubt, the program lists one date too many, since you can
dismiss a date but can't find a missing one.

A word is broken if a line ends with a letter and one hyphen (plain, typeset or soft), and the
paragraph's next line begins with a lower-case letter. It's shown whole on every screen and in the
draft, and narrowing finds it whole or by its parts. The hyphen stays only after "twenty" to
"ninety", so "well-known" becomes "wellknown" if the line breaks there. Every other hyphen is shown
as it was printed. Dates are read from the words as they're shown.

| Filed under | Phrases such as |
|-|-|
| A day | yesterday, to-morrow, last night, next Friday, Tuesday week, Tuesday of last week, ten days ago, a week from today, two days before yesterday, the third of last month, the 4th inst., Friday the 21st, Jan. 14, March 3-5, 1902, March 4 in the year 1851 |
| Each day of a run | next Friday and Saturday; Monday, Tuesday or Wednesday; Monday to Friday of last week; Friday & Saturday, Dec. 31 & Jan. 1; Sunday-Monday-Tuesday, Jan. 16-17-18 |
| Each day of a span | January 10 to January 14; Jan. 30-Feb. 2; the 10th to the 14th of January; Monday, Jan. 10, to Friday, Jan. 14; next Monday-Friday; Monday to Wednesday, Jan. 17 to 19 |
| "Week of …" | last week, a fortnight ago |
| "Sometime in" a month | last month, in March, the end of December, two months ago |
| "Sometime in" a year | next year, in 1902, fifty years ago |
| "No date given", in the month it was printed | an article with no such phrase |

It doesn't read feasts (Christmas), seasons, dates all in figures (3/4/27), or days that are counted
from another event (the following Monday). It doesn't guess at a year: a month or a date gives no
date if it's followed by "of" or "in" and then "that year", "the same year", "the following year",
"the next year" or "the previous year", or by a year that's cut short ('51). The article's other
phrases still count.

A number is taken for a year only from 1000 to 2199, and a count in that range may be taken for one
too: "the end of December 1200 families" is under December 1200. Only a few nouns, such as "people"
and "dollars", show that it's a count.

When only "on", with or without a comma, stands between a year and a date that has none, the date is
listed both in that year and as usual, and is uncertain under each. The words can't tell "In 1851,
on March 4, he was born" from "The firm, founded in 1880, on January 3 opened a store".

So it is when a sentence opens with a week and its next dating phrase is a plain weekday, with a
month and the next is a day with no month, or with a year and the next is a date that has none. That
phrase, with its run or span, is listed both within the opening and as usual, and is uncertain if
those differ. So "Next week the club will meet on Friday" is under that week and on both Fridays.
"The following year on Jan. 4" gives no date.

A month or a date with no year is certain within three months of publication. But if it begins over
31 days ahead, it's listed a year earlier too, and is uncertain under each, when the earlier words
of its sentence include "was", "were", "had", "since", "last" or a plain verb of the past, and no
"will" or "shall". A weekday beside it still chooses. This is only a rule of thumb. In a paper of 6
January, "the sale was put off to Feb. 7" gains a false day, while "he was born Feb. 6", "born March
4, he was a farmer" and "Will Smith was born March 4" are certain for the coming one.

A span of dates has only its two ends if it has over 31 days, or if an end has the wrong weekday or
doesn't exist (but "Feb. 27 to 30", with only a number for its end, keeps the 28th). So has a move:
"moved", "changed", "postponed", "deferred", "adjourned" or "put off", then perhaps what was moved
or for how long, and "from". A span of weekdays needs a week, dates, or words before it that place
it, such as "next" or "was held". In "open Monday to Friday", only the ends are dated. Weekdays with
only commas between them need a week or dates to be a list.

If a span has only its ends, and only its first date is given a year, the last is listed both as the
first such day after the start and as usual, and is uncertain if those differ. So "from Dec. 30,
1901, to March 2" ends in 1902 or in the paper's own time. A move of up to 31 days just ends after
its start. After words of the past, a span's last date isn't listed a year earlier if that's before
every reading of its first, but a move's is.

After "her", a phrase with "last" or "next" is dated as usual and is marked uncertain, since the
words can't always tell "a party for her last Tuesday" from "her last Sunday in the parish". Any
other phrase, such as "this Friday", is dated as it is after "him". "His last Sunday" gives no date.
[NOTES.md](NOTES.md) says when else a phrase is uncertain.

## Other limits
- Every date is taken as Gregorian, and an article as written on the day it was published.
- Only a year that's counted from another event hides the date after it. "The following week on
  Friday" and "that month on the 3rd" are counted from publication.
- A first day with no month isn't always read. "From the 30th to the 2nd of February" is only on the
  2nd, and "from the 10th to the 14th" gives no date.
- "Feb. 27 to 30" and "Tuesday, Jan. 10 to 14" keep the days between, though an end is misprinted.
- A count can hide the true day. "Jan. 3, 2000 bushels" is certain in the year 2000, and "by March
  20 men were hired" on 20 March.
- "Smith's last Sunday in the parish" is dated like "dinner at Smith's last Sunday".
- "Ten to fifteen years ago" is only under fourteen to sixteen, and the parts of "two years and
  three months ago" aren't added up.
- "Tues." and "from 1890 to 1895" aren't read.
- "Tomorrow week", "the week after Monday" and "a month before Jan. 3" stay on the day that they
  name.
- An em dash before a month joins nothing, so "Jan. 30—Feb. 2" has only its ends. One before a
  number may join too much, as in the dateline "Jan. 3—14 on the train were hurt".
- The words can't settle "Friday the first of a series", so "first" to "twelfth", in words, are only
  a day before punctuation, "at" or a month. "Friday the fourth in the hall" is on the nearest
  Friday. So is "Friday 21st", with no "the" or comma, and "Friday the 21st proved wet".
- Any other ordinal after a weekday or "on the" is a day before a preposition or a conjunction, even
  in "Friday the 21st of a series" or "on the 18th over par". "On the 20th of pneumonia" has no
  date.
- Only times of day and "on" may part a weekday from its date. "Friday at the hall, Jan. 21" is on
  the nearest Friday too, as is "Friday - Jan. 20", where the weekday doesn't fit. But "will speak
  Monday on March 4" is taken for one date with a misprint.
- A list of days is lost if its last looks like a count, as in "on the 3rd and 4th drew crowds".
- An opening reaches only its next dating phrase. "Next week it meets on Monday and on Friday" lacks
  next week's Friday, and "In 1902 or 1903 he died on Jan. 4" is certain in the paper's year. So is
  "He was born in 1851 and died Jan. 4", since only a sentence's opening counts. And "Last week he
  fell ill and died on Tuesday" gains a false day.
- A compound that's broken at its own hyphen is shown without it, and may lose its date. If a line
  ends after "Friday-" in "the Friday-night dance", it reads "Fridaynight", and has none.
- A verb of the past isn't joined to its "be" across other words than an adverb in "-ly", "re-", or
  verbs and "and". So "will be again opened on Saturday" is on the Saturday before.
- A line of prose that begins with "published:" ends its article. The rest is left out, and is
  reported as having a bad date.

## How sure it is
Proved of dates, once a phrase has been recognized:
- It's counted from its own article's publication day. "Yesterday", "ten days ago", "last month",
  "two months ago", "next year" and "the third of last month" come out exactly, across any month end
  or leap year. So does "a year ago Feb. 29", if that year has one.
- "Next Friday", "Tuesday week", "Tuesday of last week", "last week", "this weekend", "in March",
  "Jan. 14" and "on the 3rd" each give every date that NOTES.md says they can mean, and no other.
- "Jan. 14" within three months of publication is that day alone, unless other words bear on it. A
  plain verb just before it says whether it's past or coming, so in a paper of 6 January, "died Jan.
  14" is in the year before. After other words of the past, a date that's over 31 days ahead is
  listed a year earlier too.
- "Two days before" or "after" a day is just so far from each of that day's readings.
- A weekday beside a date chooses among its readings. If it fits none, the date and the nearest such
  weekday are both given, and are uncertain. That goes for "tomorrow (Friday)" too.
- A month or a date with a numbered year comes out the same whenever it was printed, and "March 4,
  1851" is that very day. "In 1851, on March 4" has that day and those of "March 4", and no other.
- A phrase that an opening reaches has all of its usual dates and all of those within the opening,
  and no other. It's only certain of a date that it has both ways. Finding the opening, and working
  out what the phrase says within it, are only tested. The other lines here are about each way
  alone.
- A vague week, month or year never becomes an exact day, and "the 31st of last month" gives only
  the month if that's too short.
- Each day of "next Monday to Friday", "Monday to Friday of last week" or "Monday to Friday, Jan.
  14" is counted exactly from the end that the words date. Working out how many days to count, from
  the two weekdays, is only tested.
- A span of dates that's listed in full is filed under every day from each reading of its first date
  to the day that its last date names, and no other. That covers "Jan. 10 to 14", "Jan. 30 to the
  2nd" and "a year ago Feb. 27 to March 1". It's listed in full if each reading has such a last day,
  within 31 days, and its first date is no misprint. A move between two such dates has only its
  ends. Any other move is only tested.
- Where a span has only its ends, the first date's year takes no reading away from the last date,
  and makes it uncertain if it adds one. Finding that further reading is only tested. So is which
  readings the last date keeps after words of the past.

Proved of what's loaded and shown:
- Every line that begins with "Published:" gives an article with that date, or is reported. With a
  real date and a headline below it, it gives an article. Finding any other date line, and joining
  an article's lines into its text, are only tested.
- Each file that's found in a folder is read or reported, unless it's hidden or was read already.
  Reading it adds all of its articles and reports. Telling which files are hidden, loading none
  twice, and reporting a subfolder that can't be read are only tested.
- Each list of years, months, days or articles has just the articles that are filed below it, among
  those that match your words. With no words, every article can be reached from the list of years,
  under each of its dates.
- An article printed before a day is an advance notice, and one printed after it is a later report.
- A phrase is uncertain just when it has two different dates, or something else casts doubt on it.
- An entry, which is an article under one date, is settled just when one of its phrases is settled
  on that date. It's ruled out just when all of its phrases for that date are settled elsewhere.
  Otherwise it's uncertain just when all of them are.
- In a list of entries, just those that are settled, ruled out or uncertain have a note. An
  uncertain one's says "uncertain", and gives a reason. The rest of a note, including the dates that
  it names, is only tested.
- A headline, a paragraph or an excerpt is a stretch of the article's own text, changed only where a
  broken word was found. An excerpt has its whole phrase, unless that's in the headline. That no
  paragraph is left out or cut short, and that no excerpt stops inside a word, are only tested.
- Just the phrases for the entry's date are highlighted. One that's settled elsewhere isn't, unless
  the entry is ruled out.
- An article's dates are those of its text as it's shown, with its broken words whole. Finding those
  words, losing no letter of them, which hyphens stay, and placing each phrase among them for its
  highlight are only tested.
- No day falls between one week's anniversary and the next week's, and an anniversary lists just the
  days and weeks that touch it.

Proved of the desk:
- A change to an article's marks reaches just the articles with the same publication day and text.
  Keeping changes only that date. Settling lets nothing go that's kept, and touches no phrase that
  can't mean that date. Which of the others it settles is only tested.
- Moving an earlier version's settlement to the phrase that now has its words changes nothing that's
  kept, and no settlement that's in force. Which phrase it moves to is only tested.
- A change to your marks takes effect only once it's saved. That a failed save leaves `marks.dat` as
  it was is only tested. So is that marks read back, outlast a kill or a power cut, and are listed
  when they aren't in use.
- Saving marks replaces no file but `marks.dat`, and a draft is only saved under a free name.
- For each anniversary, a draft's items are just the kept entries that touch it and aren't ruled
  out. Identical articles count once, by the first of them that has the date. Each item begins with
  its date as the screen gives it, and ends with the entry's note, if there is one. Their order,
  sources and paragraphs, and joining them into a file, are only tested.

The rest of the screen is only tested: that each key does its job, and that what was loaded and
worked out is all drawn, under the right heading and in the right colors. That includes the notes
and the list of dates on an article's own page.

Finding the phrases in English text is only tested too. That covers where a phrase begins and ends,
finding every day of a run, joining the ends of a span, telling a count from a day, joining a
weekday or a year to its date, and noticing verbs, words of the past, "or", "about", "her" and
"postponed from". It goes by rules of thumb, so it can miss a phrase, or misread one and give a
wrong date as certain.

Also only tested: that the program doesn't crash; a day, week or month that's shifted by a longer
unit, as in "fifty years ago this week"; matching words; the order of the rows, and their counts;
and refusing a desk.

Enforced as it runs: it can't write outside the desk, and reads only what you name and the time
zone.

A century of issues (104,000 articles, 140 MB) loads in about 4 seconds on four cores and takes
about 550 MB. After that, opening a page takes up to about a tenth of a second.
