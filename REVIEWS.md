# Reviews

## 2027-01-08, of 64eedb7
I ran the built program with example/team.txt on about 150 handwritten notes, 92,000 drawn diaries whose true days were known, 15,000 jumbles of date parts, and 6,000 pairs of notes that differed only inside a block. I also tried `--write` through a link, on one file twice, on bad files among good ones, four times at once and while the file was growing, as well as a setup cut short, a full disk for the output, the program's own output, and files of up to 26 MB. Nothing panicked, was slow or lost a save, and no block's contents swayed a date.

### Bugs, worst first
Each has exit code 0 and no flag.

**1. A year in the same sentence is missed, and the date gets the wrong year.**

    ## 10 April 2024
    In 2022 the flood
    came on 12 April.

- Right: "12 April" is flagged as 2022 or 2024, as it is when the sentence is on one line. README.md makes a year "in the same sentence" a rival, and see rule 7.
- Got: `12 April [BS=2080-12-30]`, which is 2024. Any editor that wraps lines makes such notes.
- These get 2024 too, under the same heading:
  - `Last year the flood⏎came on 12 April.`
  - `२०७९ सालमा ठूलो बाढी⏎बैशाख १२ गते आयो।`
  - `In 2022 Dr. Rai came on 12 April.` and `In 2022 Ward No. 4 was flooded on 12 April.`
  - `In 2022, according to the headman and the two teachers whom we met at the school that morning, the flood came on 12 April.`
  - `२०७९ को बाढी बैशाख १२ गते आयो।`

**2. Figures with गते are converted as a Gregorian date.**

    ## ११ कात्तिक २०८१
    बैठक १२/१३ गते हुनेछ।

- Right: a flag. The meeting is on 12 or 13 Kartik, and README.md says that a number with गते is Nepali, so it can't get a BS bracket.
- Got: `१२/१३ गते [BS=२०८१-०८-२८]`, which is 13 December. The heading `## १२/१३ गते` gets the same.
- Under `## 1 Baisakh 2081`, `Meeting on ४/१५ गते.` means 15 Saun, but gets `[BS=२०८१-०१-०३]`, which is 15 April.

**3. A weekday and a number put the entries above a written year a whole year early.**

    ## 13 Mangsir
    ## Fri 2
    ## 21 Mangsir 2079

- Right: 29 November, 2 December and 7 December 2022, or at worst flags (rules 3 and 8). They're in order, eight days apart in all, and 2 December was a Friday. With the year on the first heading, they get those days.
- Got: `13 Mangsir [AD=2021-11-29]` and `Fri 2 [AD=2021-12-17]`.
- Likewise `## 29 July`, `## Sun 14`, `## 2 August 2023` puts the first two in 2022, where Sun 14 is 14 Saun 2080 (30 July 2023). Of 80,000 drawn diaries, all in order, 130 got a wrong year, and each of those had such a short entry.

**4. A step back from a short entry, before the first written year, isn't flagged.**

    ## 5 Baisakh
    ## २० गते
    ## 8 Baisakh 2081

- Right: the first two are flagged as 2080 or 2081, as they are with `## 20 Baisakh` in the middle. README.md makes the year that keeps the entries in order a rival after a step back of more than seven days, and see rule 7.
- Got: `[AD=2024-04-17]`, `[AD=२०२४-०५-०२]` and `[AD=2024-04-20]`. If the entries are in order, the first two are a year late.

**5. Two days with a slash before a month's name still get another month's bracket.**

    ## 11 October 2024
    ## 12/13th October

- Right: a flag, as the ticket asks for `## 12/13 October`. The heading names October.
- Got: `## 12/13th [BS=2081-08-28] October`, which is 13 December.
- So do `## 12/13-Oct`, `## **12/13** October`, `## 12/13 **October**` and `## 12/13, October`.

**6. A bracket is put inside a file name or a link, and breaks it.**

    ## 10 April 2024
    See ![map](photos/12 April.jpg), [[Jumla 12 April 2024]] and https://example.org/bulletin#2024-04-12

- Right: the second line is unchanged. NOTES.md says that part of a file name or a link isn't a date.
- Got: `photos/12 April [BS=2080-12-30].jpg`, `[[Jumla 12 April 2024 [BS=2080-12-30]]]` and `bulletin#2024-04-12 [BS=2080-12-30]`.
- So it is with `"survey 12 April 2024.xlsx"`, `[d](notes.md#12-april-2024)`, `[day](../2024-04-12)` and `http://192.168.1.5/2024-04-12`.

### Gaps for the owner to decide
README.md or NOTES.md allows each of these. I tried them, and each could hurt, with no flag.
- **Text that I typed is deleted if it has a bracket's form, even in code.** `` `grep -F '[BS=2081-01-01]' notes.md` `` becomes `` `grep -F '' notes.md` ``, and `--write` keeps no copy. `[BS=2081-01-01] New year fair.` loses its only date.
- **A deadline can move the diary by a year.** `## 10 April 2024`, `## 3 March 2025: permit expires`, `## 12 April` puts the last in 2025. `## 10 April` above `- 3 May 2025: permit expires` is taken for 2025 too.
- **A month's heading with another word in it is ignored.** `## 3 Jeth 2081`, `# Asar visits`, `## ५ गते` gives 5 Jeth. And after `## 1 Baisakh 2081`, `## ५ गते` is 5 Baisakh, even if 5 Jeth was meant.
- **A weekday and a number may be read in the wrong calendar.** After `## 8 June 2022`, `## Wed 8` gets 8 June again, though 8 Asar, two weeks on, is also a Wednesday. `10 Mangsir 2079`, a line of prose, then `Tue 6` goes back to 6 Mangsir, and not on to Tuesday 6 December.
- **A counterpart that isn't seen gains a second one:** `16 July 2024 [BS=2081-04-01] (1st Sawan)`.
- **Some code isn't code.** A command gets a bracket between `~~~` fences, in a quoted block (`> ` before each line), or in a block that opens on a list item's line. In that last case the closing fence opens a new block, and the entries down to the next bare fence get no brackets.
- **A span can pass for a counterpart by chance.** In 2024, ``On 13 April, `1/1` tests passed.`` gets no bracket.
