# Notes

## Rules that must always hold
These hold of dates, years, pairs and code as the command finds them. README.md lists the known ways in which it misses or misreads those.

1. Nothing that I wrote is ever altered or removed, including a bracket that's mine. Only the command's own brackets come and go.
2. A bracket names the same day as its date. A range is converted whole or not at all, and its bracket names exactly its first and last days.
3. A date is flagged and not converted if it's outside the table, or has several plausible readings, such as a rival year that nothing settles.
4. No date ever gains a second counterpart, however often I run the command, and even if I wrote the first one myself.
5. When I change a date, its old counterpart is corrected, or removed if the date can't be converted any more.
6. A crash or a full disk never leaves my notes half written.
7. No date in code is ever given a bracket, and what's inside a block never changes how a date outside it is read.
8. Entries that run in order, with no gap beyond the reach, all take their years from any one of them that has one, and it makes no difference which. Where some are short, that's so of headings that are also at most 20 days apart. The exception is that no year is carried back across a month's or a year's heading.
9. Where each heading is just a day, in order, within the reach and at most 20 days apart, leaving the month off a later गते heading changes no heading's bracket. The exception is where a deadline would get the full heading flagged: the short one may be converted, and then carries its year on.

## Other rules
These are the ones that neither SPEC.md nor README.md gives.

### Files and the setup
- With `--write`, a file that fails doesn't stop the others, and the setup file is skipped.
- A month has 29 to 32 days. A year that doesn't add up to 365 or 366 gets a warning, and is used.
- A spelling that's listed for two months gives a date two readings. One that's listed for two other things is refused.

### What's a date
- "15/4" and "15-01-81" are only dates where they begin an entry, or have a weekday, an era or गते. "15.01.81" always needs one of those three. Elsewhere they can only be my own counterpart of a date beside them.
- These aren't dates: a day with no month or a misspelled one, unless it's a short date, गते with an unknown ending ("१५ गतेपछि"), "12. April", "12 / 4 / 2024", a count after "in April" or बैशाखमा, and a lower-case "may" or "march" before an ordinary word in prose.
- Nor is a date that has no spaces and is tied to a word, as in a file's name, a link, a code or a timestamp ("2024-04-13T10:00"), or one that's all of a link's name ("[[13 April 2024]]").
- These are flagged: a number that may or may not belong to the date ("15 April 24 goats"), a year across a line break, and a possible fraction that's less than one at the start of a line ("3/4 of the taps").

### Ranges
- A range's weekday is its first day's. Its month may also stand between the days, if the second has गते or तारिख ("१० बैशाखदेखि १५ गतेसम्म").
- These make no range: a number straight after a label other than Date, Dates, Miti, मिति, On or From, figures after a whole date ("15 April 10-12"), and a count after गते or देखि ("२ गतेदेखि ७ दिन").
- The flag on "12/13 April" takes in any day after the month's name. Punctuation before the name keeps the figures a date, as in "15/4: April rains", and so does a lower-case "may" or "march" before a word.

### Years and other numbers
- A year is from 1800 to 2299. Other numbers from 1000 to 9999 beside a date get it flagged, unless a unit follows, as in "2400 m". A lone capital is an initial, and "am" or "pm" only makes a time of what can't be the date's year or only day.
- Rs, NPR and रु only make a number money as whole words. They may be in any case, and they and $ may have a dot or a space after them. That dot doesn't end the sentence. A whole date in figures after one of those is still a date, and "2000" is still the year of a line that begins "2000, 12 April", whatever is above it.

### Sentences
- A year in a sentence that agrees with a date in prose outweighs the others, but only if the nearest on each side of the date agrees.
- A date that begins a line, and is flagged for a year in a sentence that runs into it, holds up no later date that names its month. The word or full stop after it has to be on its line.
- A line that begins "2022. " is no list item.
- When a sentence in a quotation is searched for a year, a line with just > is blank, and a heading, a row or an item ends the sentence as usual. When it's searched for a short date's month, none of those ends it.
- Otherwise the search for a month goes as far as that for a year, except at entries. It doesn't leave an entry's first line, and only runs into one if the line above broke off at a word such as "on", or if the entry's date is short and a word or । follows. For this, a line with figures such as "15.01.81" before its entry's date counts as prose.
- A heading that's just a month ("# Jeth") counts as part of each short date's sentence, down to the next entry.

### Carrying a year
- After an entry that can't be placed in time, the next needs a year, a weekday or a later entry to go by.
- Each step back that isn't settled adds one more rival year. A weekday settles nothing between itself and the written year, and can't rule out a Nepali date that's beyond the table.
- A step back is also settled by a day that only one of the years has ("29 February"), or by a nearby year that agrees with the one carried ("**15 March** 2024"). Figures that can be read in order make no step back, and nor does my own counterpart.
- If no entry has a year, steps back are counted from the entries whose prose has one, or else from the last that a weekday alone places.
- The rival years of a long diary whose year is only in prose are settled for all its entries by most of the weekdays, nearby years and days such as 29 February that fit just one. Beyond a step back or a gap of more than the reach, those only settle their own entry and the later ones.

### Deadlines and memories
- A month and year alone on a line ("March 2025") may be a deadline or a memory, like a day. A heading is no memory, and nor is a line that's back among the entries before a deadline.
- The doubt about either is settled by an entry that's back among the earlier ones, or by a later one with a year or a fitting weekday. Another possible deadline doesn't settle it, and nor does a later item of the same list, but a weekday with no year directly under prose does.

### Short dates
- A base is in doubt if it has several readings or none, a wrong weekday, a bad second day, or a wrong counterpart of mine. Being outside the table isn't doubt.
- A short date is flagged if a year near it disagrees and isn't part of another date, or if it could also follow the entries before a deadline that's its base. Straight under a month's or a year's heading, one in prose has no base, and an entry has to be in that month or year.
- A short date in a pair of mine takes its partner's month, however far off its base is. The pair's first date gives the base's calendar.
- A short date that's first in a heading is its entry, so a date further along that heading is prose, unless the two are side by side.
- A year is carried either way even through flagged short entries, if they can be in order and at most 20 days apart, or the reach if that's less. A short date's weekday gives no year to notes that have none.

### Pasted code
- A tab isn't a space beside a block's backticks. A Windows line ending is allowed there, and so is a byte-order mark at the start of the notes.
- A block is neither a blank line nor an entry, so a date directly under it may be a deadline.
- A span counts as a word of prose, and doesn't end a sentence. So a date after one only begins an entry in a heading.

### My own pairs
- Figures alone in a bracket after a date are its counterpart, so "6 Baisakh (19/4)" is flagged as a wrong pair. So is "6 Baisakh (1/2)", until it has a word, as in "(page 1/2)". A date in the same calendar is no counterpart, whether or not it's in a span.
- My counterpart may be in a bracket up to three words after its date, or up to seven dates along a list, as in "1 Baisakh to 3 Baisakh (13 April to 15 April)". In two such lists of one length, a date that has no partner is flagged. The same day further on in the prose gets its own bracket.
- Two dates on two lines are a wrong pair only if I say more than a comma or an era does. An indented line counts as part of a list item there.

### My own brackets, and damaged or garbled counterparts
- The blank line above a bracket of mine may hold spaces or tabs, and a byte-order mark may come before one that begins the notes. A line with just a bracket of the command's isn't blank.
- A date is straight before a bracket of mine if only spaces, quote marks, backticks or emphasis come between, on one line. Across a line break, it's a pair only if it's the same day, and across a blank line it never is.
- A damaged bracket still opens with "[AD=" or "[BS=", in any case or spacing, or has lost just one character. It belongs to the last date before it, on its line or, if it begins a line, above. That date isn't flagged if the bracket still reads as its right counterpart.
- A counterpart that can't be read gets its date flagged, if it has the right day and a month that's one slip from right, or all three numbers. After a bracket, a slash, an equals sign or "i.e.", less will do: about the right year with a day or month, the right "18.4", or the right "1st".
- A bracket such as "(1 Sawan)" is still straight after its date if emphasis, a weekday or one line break comes between. It may also hold गते, emphasis, dots, commas and hyphens.
- A range and a single day are never a right pair. A range's counterpart is garbled if one for its first day would be, as in "(1-3 Sawan)".
