# Notes

## Open questions
- The spec doesn't say what form the articles come in. They're read from plain text files.
- The spec doesn't say which phrases are ambiguous. Where in doubt, the program lists one date too
  many and marks both uncertain, since the editor can dismiss a date but can't find a missing one.

## Rules that must always hold
1. A phrase like "yesterday" is counted from the day its own article was printed, and comes out
   right across month ends and leap years.
2. A phrase that could mean several dates is under every one of them, and is marked uncertain.
3. A vague month is never turned into an exact day, and a day that doesn't exist is never moved to
   one that does.
4. A day shows every article that points to it: those printed before as advance notices, and those
   printed after as later reports.
5. The words that are highlighted are the words that gave the date.
6. No article goes missing without my being told, and my files are never changed.
