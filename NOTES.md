# Notes

## Rules that must always hold
1. Nothing that I wrote is ever altered or removed, including a bracket that's mine. Only the command's own brackets come and go.
2. Both dates in a pair name the same day.
3. A date with several plausible readings, or outside the table, is flagged and not converted.
4. No date ever gains a second counterpart, however often I run the command, and even if I wrote the first one myself.
5. When I change a date, its old counterpart is corrected, or removed if the date can't be converted any more.
6. A crash or a full disk never leaves my notes half written.
7. A date with a rival year that nothing settles is flagged, not converted.
8. Entries that run in order, with no gap beyond the reach, all take their years from any one of them that has one.
9. A range is converted whole or not at all, and its bracket names exactly its first and last days.
10. Where each heading is just a day, in order and at most 20 days apart, leaving the month off a later गते heading changes no heading's bracket. The one exception is where a deadline would get the full heading flagged: the short one may be converted, and then carries its year on.
11. No date in code is ever given a bracket.
12. What's inside a block never changes how a date outside it is read.
13. Where headings are in order and at most 20 days apart, it makes no difference which full one has the year.

## Other rules
- A tab isn't a space beside a block's backticks. A Windows line ending is allowed there, and so is a byte-order mark at the start of the notes.
- A block ends a sentence. It's neither a blank line nor an entry, so a date directly under it may be a deadline.
- A span counts as a word of prose, and doesn't end a sentence. So a date after one only begins an entry in a heading.
- Two days with a slash straight before a month's name ("12/13 April") are flagged wherever figures could be a date, along with any day after that name. Punctuation keeps the figures a date, as in "15/4: April rains", and so does a lower-case "may" or "march" before a word.
- The 12 in "12 and 15 April", "12 - 15 April" or "Fri 12 to Mon 15 April" isn't a date, so only 15 April gets a bracket, with no flag.
- A range's weekday is its first day's. Its month may also stand between the days, if the second has गते or तारिख ("१० बैशाखदेखि १५ गतेसम्म").
- These make no range: a number straight after a label other than Date, Dates, Miti, मिति, On or From, figures after a whole date ("15 April 10-12"), and a count ("२ गतेदेखि ७ दिन").
- A range and a single day are never a right pair. A range's counterpart is garbled if one for its first day would be, as in "(1-3 Sawan)".
- A base is in doubt if it has several readings or none, a wrong weekday, a bad second day, or a wrong counterpart of mine. Being outside the table isn't doubt.
- A year in a sentence that agrees with a date in prose outweighs the others, but only if the nearest on each side of the date agrees.
- A date that begins a line, and is flagged for a year in a sentence that runs into it, holds up no later date that names its month. The word or full stop after it has to be on its line.
- A bracket of mine doesn't date its entry.
- When a sentence in a quotation is searched for a year, a line with just > is blank, and a heading, a row or an item ends the sentence as usual. When it's searched for a short date's month, none of those ends it.
- A line that begins "2022. " is no list item.
- A short date's sentence is searched for its month over lines of prose, but not into or out of a heading or a table's row, into a list item, or out of an entry's first line. A heading that's just a month ("# Jeth") counts as part of it, down to the next entry.
- A short date is flagged if a year near it disagrees, or if it could also follow the entries before a deadline that's its base. Straight under a month's or a year's heading, one in prose has no base, and an entry has to be in that month or year.
- A short date in a pair of mine takes its partner's month, however far off its base is. The pair's first date gives the base's calendar.
- A short date that's first in a heading is its entry, so a date further along that heading is prose, unless the two are side by side.
- A later entry's year is carried back through short entries. It's carried either way through flagged ones, if they can be in order and at most 20 days apart, or the reach if that's less. A short date's weekday gives no year to notes that have none.
- The rival years of a long diary whose year is only in prose are settled for all its entries by most of the weekdays, nearby years and days such as 29 February that fit just one. Beyond a step back or a gap of more than the reach, those only settle their own entry and the later ones.
- A weekday alone gives the year if no date in the file has one, and just one year of the table fits. That trusts the weekday, and that the table covers the notes.
- Figures alone in a bracket after a date are its counterpart, so "6 Baisakh (19/4)" is flagged as a wrong pair. So is "6 Baisakh (1/2)", until it has a word, as in "(page 1/2)".
- "1 Baisakh, 14 April" is two days, and each gets its bracket. So is "1 Baisakh (by my watch 14 April)".
- Flags go to standard error, with exit code 1, so the notes only ever gain counterparts.
- The command has no table built in, since published ones differ for recent years. The sample wasn't checked against an almanac.
- A blank line may hold spaces or tabs, and a byte-order mark may come before a bracket that begins the notes. A line with just a bracket of the command's isn't blank.
- A date is straight before a bracket of mine if only spaces, quote marks, backticks or emphasis come between, on one line. Across a line break, it's a pair only if it's the same day, and across a blank line it never is.
- A damaged bracket still opens with "[AD=" or "[BS=", in any case or spacing, or has lost just one character. It belongs to the last date before it, on its line or, if it begins a line, above. That date is flagged, unless the bracket still reads as its right counterpart.
- My own counterpart may be up to seven dates along a list, as in "1 Baisakh to 3 Baisakh (13 April to 15 April)", or in a bracket up to three words after its date. The same day further on in the prose, or in the next entry with no comma or calendars to join them, gets its own bracket.
- Two dates on two lines are only a pair if they're the same day, unless I say more than a comma or an era does. So "BS: 2081-01-01" above "AD: 2024-04-14" gets two brackets. An indented line counts as part of a list item there.
- A span in its date's own calendar is no counterpart, so "1 Baisakh 2081 (`2081-01-02`)" gets a bracket, as it does with no backticks.
- In two such lists of one length, a date that has no partner is flagged.
- A counterpart that can't be read gets its date flagged, if it has the right day and a month that's one slip from right, or all three numbers. After a bracket, a slash, an equals sign or "i.e.", less will do: about the right year with a day or month, the right "18.4", or the right "1st".
- A bracket such as "(1 Sawan)" is still straight after its date if emphasis, a weekday or one line break comes between. It may also hold गते, emphasis, dots, commas and hyphens.
- Each file is read by itself. With `--write`, a file that fails doesn't stop the others, and the setup file is skipped.
- A month has 29 to 32 days. A year that doesn't add up to 365 or 366 gets a warning, and is used.
- A spelling that's listed for two months gives a date two readings. One that's listed for two other things is refused.
- A year is from 1800 to 2299. Other numbers from 1000 to 9999 beside a date get it flagged, unless a unit follows, as in "2400 m". A lone capital is an initial, and "am" or "pm" only makes a time of what can't be the date's year or only day.
- A number near a date holds it up if it may be its year, so "a total of 2000 seedlings came on 12 April" is flagged. Money doesn't: a number after the whole word Rs, NPR or रु, or after $, in any case, with or without a dot or a space. That dot doesn't end the sentence. A whole date in figures after one of those is still a date, and "2000" is still the year of a line that begins "2000, 12 April", whatever is above it.
- These are flagged too: a day that doesn't exist, a weekday that doesn't fit, days that may not be a range ("Day 3-15 April" or "12/13 April"), a number that may or may not belong to the date ("15 April 24 goats"), a year in words ("last year") or across a line break, and a possible fraction at the start of a line ("3/4 of the taps").
- Each step back that isn't settled adds one more rival year. A weekday settles nothing between itself and the written year, and can't rule out a Nepali date that's beyond the table.
- A step back is also settled by a day that only one of the years has ("29 February"), or by a nearby year that agrees with the one carried ("**15 March** 2024"). Figures that can be read in order make no step back, and nor does my own counterpart.
- If no entry has a year, steps back are counted from the entries whose prose has one, or else from the last that a weekday alone places.
- A jump ahead that may be a deadline is settled by an entry that's back among the earlier ones, or by a later one with a year or a fitting weekday. Another possible deadline doesn't settle it, and nor does a later item of the same list, but a weekday with no year directly under prose does. Dates in the prose below the deadline have the rival year too.
- A month and year alone on a line ("March 2025") may be a deadline or a memory, like a day.
- The doubt about a memory ends as that about a deadline does. A line that's back among the entries before a deadline is no memory, and nor is a heading.
- After an entry that can't be placed in time, the next needs a year, a weekday or a later entry to go by.
- "15/4" and "15-01-81" are only dates where they begin an entry, or have a weekday, an era or गते. "15.01.81" always needs one of those three. Elsewhere they can only be my own counterpart of a date beside them.
- These aren't dates: a day with no month or a misspelled one, unless it's a short date, गते with an unknown ending ("१५ गतेपछि"), "12. April", "12 / 4 / 2024", part of a file name, a link ("[[13 April 2024]]" too), a code or a timestamp ("2024-04-13T10:00"), a count after a month ("in April 20 goats died"), and a lower-case "may" or "march" before an ordinary word in prose.
