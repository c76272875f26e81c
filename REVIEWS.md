# Reviews
These describe the program as it was on the commits that they name. README.md lists the misreadings that still stand.

## 2027-01-08, of 64eedb7
I ran the built program with example/team.txt on about 150 handwritten notes, 92,000 drawn diaries whose true days were known, 15,000 jumbles of date parts, and 6,000 pairs of notes that differed only inside a block. I also tried `--write` through a link, on one file twice, on bad files among good ones, four times at once and while the file was growing, as well as a setup cut short, a full disk for the output, the program's own output, and files of up to 26 MB. Nothing panicked, was slow or lost a save, and no block's contents swayed a date.

### Bugs, worst first
Each has exit code 0 and no flag.

**1. A year in the same sentence is missed, and the date gets the wrong year.**

    ## 10 April 2024
    In 2022 the flood
    came on 12 April.

- Right: "12 April" is flagged as 2022 or 2024, as it is when the sentence is on one line. README.md makes a year "in the same sentence" a rival, and see rule 7.
- Got: `12 April [BS=2080-12-30]`, which is 2024. Any editor that wraps lines makes such notes.
- These get 2024 too, under the same heading:
  - `Last year the flood⏎came on 12 April.`
  - `२०७९ सालमा ठूलो बाढी⏎बैशाख १२ गते आयो।`
  - `In 2022 Dr. Rai came on 12 April.` and `In 2022 Ward No. 4 was flooded on 12 April.`
  - `In 2022, according to the headman and the two teachers whom we met at the school that morning, the flood came on 12 April.`
  - `२०७९ को बाढी बैशाख १२ गते आयो।`

**2. Figures with गते are converted as a Gregorian date.**

    ## ११ कात्तिक २०८१
    बैठक १२/१३ गते हुनेछ।

- Right: a flag. The meeting is on 12 or 13 Kartik, and README.md says that a number with गते is Nepali, so it can't get a BS bracket.
- Got: `१२/१३ गते [BS=२०८१-०८-२८]`, which is 13 December. The heading `## १२/१३ गते` gets the same.
- Under `## 1 Baisakh 2081`, `Meeting on ४/१५ गते.` means 15 Saun, but gets `[BS=२०८१-०१-०३]`, which is 15 April.

**3. A weekday and a number put the entries above a written year a whole year early.**

    ## 13 Mangsir
    ## Fri 2
    ## 21 Mangsir 2079

- Right: 29 November, 2 December and 7 December 2022, or at worst flags (rules 3 and 8). They're in order, eight days apart in all, and 2 December was a Friday. With the year on the first heading, they get those days.
- Got: `13 Mangsir [AD=2021-11-29]` and `Fri 2 [AD=2021-12-17]`.
- Likewise `## 29 July`, `## Sun 14`, `## 2 August 2023` puts the first two in 2022, where Sun 14 is 14 Saun 2080 (30 July 2023). Of 80,000 drawn diaries, all in order, 130 got a wrong year, and each of those had such a short entry.

**4. A step back from a short entry, before the first written year, isn't flagged.**

    ## 5 Baisakh
    ## २० गते
    ## 8 Baisakh 2081

- Right: the first two are flagged as 2080 or 2081, as they are with `## 20 Baisakh` in the middle. README.md makes the year that keeps the entries in order a rival after a step back of more than seven days, and see rule 7.
- Got: `[AD=2024-04-17]`, `[AD=२०२४-०५-०२]` and `[AD=2024-04-20]`. If the entries are in order, the first two are a year late.

**5. Two days with a slash before a month's name still get another month's bracket.**

    ## 11 October 2024
    ## 12/13th October

- Right: a flag, as the ticket asks for `## 12/13 October`. The heading names October.
- Got: `## 12/13th [BS=2081-08-28] October`, which is 13 December.
- So do `## 12/13-Oct`, `## **12/13** October`, `## 12/13 **October**` and `## 12/13, October`.

**6. A bracket is put inside a file name or a link, and breaks it.**

    ## 10 April 2024
    See ![map](photos/12 April.jpg), [[Jumla 12 April 2024]] and https://example.org/bulletin#2024-04-12

- Right: the second line is unchanged. NOTES.md says that part of a file name or a link isn't a date.
- Got: `photos/12 April [BS=2080-12-30].jpg`, `[[Jumla 12 April 2024 [BS=2080-12-30]]]` and `bulletin#2024-04-12 [BS=2080-12-30]`.
- So it is with `"survey 12 April 2024.xlsx"`, `[d](notes.md#12-april-2024)`, `[day](../2024-04-12)` and `http://192.168.1.5/2024-04-12`.

### Gaps for the owner to decide
README.md or NOTES.md allows each of these. I tried them, and each could hurt, with no flag.
- **Text that I typed is deleted if it has a bracket's form, even in code.** `` `grep -F '[BS=2081-01-01]' notes.md` `` becomes `` `grep -F '' notes.md` ``, and `--write` keeps no copy. `[BS=2081-01-01] New year fair.` loses its only date.
- **A deadline can move the diary by a year.** `## 10 April 2024`, `## 3 March 2025: permit expires`, `## 12 April` puts the last in 2025. `## 10 April` above `- 3 May 2025: permit expires` is taken for 2025 too.
- **A month's heading with another word in it is ignored.** `## 3 Jeth 2081`, `# Asar visits`, `## ५ गते` gives 5 Jeth. And after `## 1 Baisakh 2081`, `## ५ गते` is 5 Baisakh, even if 5 Jeth was meant.
- **A weekday and a number may be read in the wrong calendar.** After `## 8 June 2022`, `## Wed 8` gets 8 June again, though 8 Asar, two weeks on, is also a Wednesday. `10 Mangsir 2079`, a line of prose, then `Tue 6` goes back to 6 Mangsir, and not on to Tuesday 6 December.
- **A counterpart that isn't seen gains a second one:** `16 July 2024 [BS=2081-04-01] (1st Sawan)`.
- **Some code isn't code.** A command gets a bracket between `~~~` fences, in a quoted block (`> ` before each line), or in a block that opens on a list item's line. In that last case the closing fence opens a new block, and the entries down to the next bare fence get no brackets.
- **A span can pass for a counterpart by chance.** In 2024, ``On 13 April, `1/1` tests passed.`` gets no bracket.

## 2027-01-08, second review, of e6101cc
The code is the same as above, so those bugs stand, and aren't repeated. I looked where that review didn't: dates in prose after an entry that's only spoken of, titles, tables, lines that begin with `#`, words that pass for units, wrapped pairs, and other setups. That took about 400 handwritten notes, and 40,000 drawn diaries in order, under every `order` and reaches of 7 to 180. None of the drawn ones got a wrong bracket. I also tried 20 shapes of large input, such as 32,000 birthdays or one line of 1 MB, and `--write` on a folder, a pipe and a hard link. Nothing panicked or took over a second.

### Bugs, worst first
All use example/team.txt. Each has exit code 0 and no flag, unless it says otherwise.

**1. After a line that begins with an old date, the dates in the prose get its year.**

    ## 10 April 2024
    12 April 2022 was the day of the flood. We go there on 15 April.

- Right: "15 April" is flagged as 2022 or 2024. README.md makes the earlier entries' year a rival after a jump back, and see rule 7. It's flagged as a heading, after a jump ahead, or if a word comes before "12 April 2022".
- Got: `15 April [BS=2079-01-02]`, which is 2022.
- So it is after `The flood was on⏎12 April 2022.`, and after the item `- 12 April 2022: flood` and a blank line.
- Under `## १ बैशाख २०८१`, `२०७९ बैशाख १२ गते बाढी आएको थियो।⏎हामी ५ गते फर्कन्छौं।` gives ५ गते `[AD=२०२२-०४-१८]`. Nepali sentences often begin with their date.

**2. A written year is ignored if "CM", "HR" or "km" follows it.**

    ## 10 April 2024
    ## 12 April 2025 CM visit
    ## 14 April

- Right: `12 April 2025 [BS=2081-12-30]` and `14 April [BS=2082-01-01]`, as with "PM visit", or at worst flags. The writer gave the year (rule 2).
- Got: `## 12 April [BS=2080-12-30] 2025 CM visit`, which is 2024 and splits the date, and `14 April [BS=2081-01-02]`.
- Likewise `On 12 April 2022 HR signed it.` and `The slide was on 12 April 2022 km 14 of the road.` And `## April 12 CM visit` gets neither a bracket nor a flag.

**3. A title's year only holds up the first entry below it.**

    # 2023 field season
    ## 12 April
    ## 14 April
    ## 20 April
    # 2024 field season
    ## 25 April 2024

- Right: the first three are in 2023, as under `# 2023`, or are all flagged. README.md makes a year "in a title above an entry" a rival, and see rule 7.
- Got: only "12 April" is flagged. The next two get `[BS=2081-01-02]` and `[BS=2081-01-08]`, which are in 2024.
- Prose is missed too: `## 10 April 2024⏎# 2025 field season⏎We arrive on 12 April.` gets 2024, with no flag at all.

**4. A line of prose that begins with `#` is taken for a heading, and moves the entries below.**

    ## 1 Baisakh 2081
    #todo meet on 18 Baisakh
    ## ३ गते

- Right: `३ गते [AD=२०२४-०४-१५]`, as it gets without the `#`. In Markdown, a tag or a number sign makes no heading.
- Got: `[AD=२०२४-०५-१६]`, which is 3 Jeth.
- Between `## 10 April 2024` and `## 12 April`, `#3 tap is due for repair by 12 March 2025.` puts the last in 2025.

**5. A short date ignores the year of a full date earlier in its sentence.**

    ## 10 Baisakh 2081
    बाढी २०७९ बैशाख १२ गते आयो र १५ गते रोकियो।

- Right: a flag, as with `२०७९ सालमा`. The flood ended in 2079, and NOTES.md says that a short date is flagged if a year near it disagrees.
- Got: `१५ गते [AD=२०२४-०४-२७]`, two years after the flood began.
- Under `## 10 April 2024`, `The flood came on 12 April 2022 and left on 15 तारिख.` gets 2024 too.

**6. A year in the next cell of a table is ignored.**

    | 10 April 2023 | 27 Chait 2079 |
    | 13 April | 1 Baisakh 2081 |
    | 15 April | |

- Right: "15 April" is in 2024, as after `13 April (1 Baisakh 2081)`, or is flagged. The second row is accepted as a right pair, which it only is in 2024.
- Got: `15 April [BS=2080-01-02]`, which is 2023. With `3 Baisakh` in the empty cell, that right pair gains two brackets for 2023 (rule 4).
- Under `## 10 April 2024`, `| Flood | 12 April | 2022 |` gets 2024. With the last two cells swapped, it's flagged.

**7. Under a heading for two months, a short entry is put in the last of them.**

    # Chait-Baisakh 2081
    ## २५ गते

- Right: a flag, since it may be in either month, and the first entry is likelier to be in Chait (rule 3).
- Got: `[AD=२०२४-०५-०७]`, which is 25 Baisakh.
- So it is with `# Baisakh-Jeth 2081` or `# Baisakh to Asar 2081` above `## ५ गते`, and `# April-May 2024` above `## 9 तारिख`.

**8. A year in words is missed in its common spellings.**

    ## 1 Baisakh 2081
    गतवर्ष बैशाख ५ गते बाढी आयो।

- Right: a flag, as with `गत वर्ष`. It says "last year", and NOTES.md says that a year in words is flagged.
- Got: `[AD=२०२४-०४-१७]`, which is this year.
- So do `अघिल्लो वर्ष`, `पोहोरसाल`, `परार साल` and `गत बर्ष`. Under `## 10 April 2024`, so do `Two years earlier, on 12 April, the flood came.` and `12 April was the day of last year's flood.`

**9. My own pair gains two more counterparts if the line wraps, or a time comes between.**

    Met on 1 Baisakh 2081,
    13 April 2024, at noon.

- Right: no change, as on one line (rule 4).
- Got: `1 Baisakh 2081 [AD=2024-04-13],⏎13 April 2024 [BS=2081-01-01]`.
- So do `BS: 2081-01-01⏎AD: 2024-04-13` and `1 Baisakh 2081, 7 am, i.e. 13 April 2024`. With 14 April, that last is a wrong pair by "i.e.", but isn't flagged. Nor is `२०८१ बैशाख १ गते रोज ७ तदनुसार सन् २०२४ अप्रिल १४`.

**10. A count is converted as a date.**

    ## 10 April 2024
    - 5/5 taps working
    Back on 12 तारिख.

- Right: "5/5" is flagged, as `- 4/5 taps working` is. NOTES.md says so of a possible fraction at the start of a line.
- Got: `5/5 [BS=2081-01-23]`, and then `12 तारिख [BS=2081-01-30]`, which is 12 May.
- `जेठ ३ वटा बाख्रा मरे।`, `By May 10 families had left.` and `Last April 12 people died.` get brackets too, though NOTES.md says that a count after a month isn't a date.

**11. A month's or a year's heading keeps a year from being carried back.** This one is a needless flag, with exit code 1.

    ## 28 March
    # April 2024
    ## 2 April 2024

- Right: `28 March [BS=2080-12-15]`. The entries are in order and five days apart (rule 8).
- Got: "no entry is near enough to tell the year". So it is with `## 28 December`, `# 2025`, `## 2 January 2025`, which is converted without the `# 2025`.

### Gaps for the owner to decide
README.md or NOTES.md allows each of these. I tried them, and each could hurt, with no flag.
- **"Next" and "last" are ignored, so a date may land on the wrong side of its entry.** Under `## 10 April 2024`, `The permit is valid until 20 January` gets the January that's past, and `last 12 May` the May to come. Under `## 2 Baisakh 2081`, `आगामी २८ गते` gets 28 Chait, five days before.
- **A birthday or a deadline in prose dates a whole diary that has no other year.** `## 12 April`, `The headman's son was born on 3 May 2022.`, `## 14 April` puts both entries in 2022.
- **A plan in a list or a subheading becomes the base.** After `## 1 Baisakh 2081` and `- 28 Baisakh: meeting`, `We rest on ३ गते.` is 3 Jeth. So is `## ३ गते` after `### Plan for 18 Baisakh`.
- **A height or a price may be taken for the year.** `## 15 April, 2025 metres` moves a diary of 2024 on by a year, though `2025 m` doesn't. `Paid NRs 2080, 5 Baisakh.` is put in 2080, and so it is with `रू`.
- **A title that isn't a `#` heading gives no rival year.** After `## 10 April 2024`, `**2025 field season**` leaves `## 12 April` in 2024. So does a title that's underlined with `=====`.
- **A range in figures is missed or split.** `12-15/04/2024` gets nothing, and `2081/01/12-15` becomes `2081/01/12 [AD=2024-04-24]-15`.
