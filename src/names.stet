// The words that can be part of a date. The team's setup gives the months, and adds to the rest.
import unicode
import ./calendar { Calendar, Month, Weekday }

pub data NamedMonth { calendar: Calendar, month: Month }

pub type Meaning =
  | months(List<NamedMonth>)  // One spelling may stand for several, as Ash for Ashadh and Ashwin.
  | weekday(Weekday)
  | era(Calendar)
  | day_word(Calendar?)  // follows a day, as in 15th or १५ गते
  | year_word            // follows a year, as in २०८१ साल
  | filler               // as in "the 15th of April"
  | within               // as in "in April"
  | other_year           // as in "15 April last year"
  | range                // as in "12 to 15 April"
  | that_is              // stands between two names for one day
  | choice               // may do that too, or stand between two days
  | unit                 // shows that a number is a measurement or a time of day
  | half_day             // may do that too, or only say when an entry was written
  | label                // may come before an entry's date, as in "Date: 15 April"

const built_in: List<(Meaning, Text)> = [
  (:weekday(:sunday), "Sunday, Sun., Aaitabar, Aitabar, आइतबार, आइतवार, आईतबार, आईतवार"),
  (:weekday(:monday), "Monday, Mon., Sombar, सोमबार, सोमवार"),
  (:weekday(:tuesday), "Tuesday, Tue., Tues., Mangalbar, मंगलबार, मंगलवार, मङ्गलबार, मङ्गलवार"),
  (:weekday(:wednesday), "Wednesday, Wed., Budhabar, Budhbar, बुधबार, बुधवार"),
  (
    :weekday(:thursday),
    "Thursday, Thu., Thur., Thurs., Bihibar, बिहीबार, बिहिबार, बिहीवार, बिहिवार",
  ),
  (:weekday(:friday), "Friday, Fri., Shukrabar, Sukrabar, शुक्रबार, शुक्रवार"),
  (:weekday(:saturday), "Saturday, Sat., Shanibar, Sanibar, शनिबार, शनिवार"),
  (:era(:bs), "BS, B.S., वि.सं., बि.सं., विसं"),
  (:era(:ad), "AD, A.D., CE, ई.सं., सन्, इस्वी, ईस्वी"),
  (:day_word(none), "st, nd, rd, th"),
  (:day_word(some(:bs)), "गते"),
  (:day_word(some(:ad)), "तारिख, तारिक"),
  (:year_word, "saal, साल"),
  (:filler, "of, the, महिना"),
  (:within, "in, during"),
  (:other_year, "last year, next year, that year, every year, each year"),
  (:other_year, "year ago, years ago, previous year, year before, following year"),
  (:other_year, "वर्ष अघि, वर्षअघि, वर्ष पहिले"),
  (:other_year, "पोहोर, पोहोर साल, गत साल, गत वर्ष, अर्को साल, अर्को वर्ष, आगामी वर्ष, हरेक वर्ष"),
  (:range, "to, and, देखि, र"),
  (:that_is, "i.e., ie, that is, which is, corresponding to, tadanusar, अर्थात्, अर्थात, तदनुसार"),
  (:choice, "or, वा, अथवा"),
  (:unit, "m, masl, km, cm, mm, ft, kg, h, hr, hrs, hours, baje, बजे, मिटर"),
  (:half_day, "am, pm, a.m., p.m."),
  (:label, "Date, Day, Entry, Miti, मिति, दिन"),
]

// Nepali joins these to the word before them, as in बैशाखमा and गतेदेखि.
const postpositions: List<Text> = ["मा", "को", "का", "की", "देखि", "सम्म", "बाट", "तिर"]

pub fn is_postposition(word: Str) -> Bool { postpositions.has(word) }

// A spelling may have several words, as वि.सं. does. Its key is their keys, with a space between
// each two, and `beginnings` has the keys that more words could make into a spelling.
pub type Names {
  meanings: Map<Text, Meaning> = Map(),
  beginnings: Set<Text> = Set(),
  abbreviations: Set<Text> = Set(),  // the keys of the spellings that end in a dot
}

pub type SpellingError = not_a_word | taken

pub fn Names.new() -> Names {
  var names = Names {}
  for (meaning, spellings) in built_in {
    for spelling in spellings.split(',') {
      names.add(spelling, meaning) catch _ { panic("the built-in spellings are distinct words") }
    }
  }

  names
}

// Devanagari's vowel signs and joiners aren't letters, but they're part of a word.
pub fn is_word_char(c: Char) -> Bool {
  unicode.is_letter(c)
    or unicode.category(c) is :nonspacing_mark | :spacing_mark
    or c is '\u{200c}' | '\u{200d}'
}

// Words are compared without their case or their invisible joiners.
pub fn word_key(word: Str) -> Text {
  if word.is_ascii() { return word.lower_ascii() }
  unicode.name_key(word.replace("\u{200c}", "").replace("\u{200d}", ""))
}

pub fn Names.add(edit self, spelling: Str, meaning: Meaning) {
  words = spelling.replace(".", " ").words().map(word_key)
  if words.is_empty() or not words.all(word => word.chars.all(is_word_char)) {
    fail SpellingError.not_a_word
  }

  for count in 1..words.size { @beginnings.add(words[..count].join(" ")) }
  key = words.join(" ")
  if spelling.trim().ends_with(".") { @abbreviations.add(key) }

  edit known = @meanings.get_or_insert(key, meaning)
  if meaning is :months(more) and edit known is :months(months) {
    for month in more { months.push_unique(month) }
  } else if known != meaning {
    fail SpellingError.taken
  }
}

pub fn Names.meaning(self, key: Str) -> Meaning? {
  if @meanings.get(key) is some(meaning) { return meaning }
  try @meanings.get(try stem_of(key))
}

fn stem_of(key: Str) -> Str? {
  for postposition in postpositions {
    if key.strip_suffix(postposition) is some(stem) { return stem }
  }

  none
}

pub fn Names.has(self, key: Str) -> Bool { @meanings.has(key) }
pub fn Names.may_continue(self, key: Str) -> Bool { @beginnings.has(key) }
pub fn Names.is_abbreviation(self, key: Str) -> Bool { @abbreviations.has(key) }

// `key` is a spelling of `month`, or is one slip of the pen from one.
pub fn Names.resembles(self, key: Str, month: NamedMonth) -> Bool {
  @resembles_where(key, other => other == month)
}

// The same for any month of `calendar`, with or without a postposition.
pub fn Names.resembles_any(self, key: Str, calendar: Calendar) -> Bool {
  @resembles_where(key, month => month.calendar == calendar)
    or (stem_of(key) is some(stem) and @resembles_where(stem, month => month.calendar == calendar))
}

fn Names.resembles_where(self, key: Str, is_wanted: fn(NamedMonth) -> Bool) -> Bool {
  written = key.char_list()
  @meanings.any((spelling, meaning) => {
    meaning is :months(months)
      and months.any(is_wanted)
      and is_one_slip(written, spelling.char_list())
  })
}

// They differ at most by a letter that's lost, added or changed, or by two that are swapped.
fn is_one_slip(written: [Char], meant: [Char]) -> Bool {
  var left = written, right = meant
  while left.size > 0 and left.first() == right.first() { (left, right) = (left[1..], right[1..]) }
  while left.size > 0 and left.last() == right.last() {
    (left, right) = (left[..left.size - 1], right[..right.size - 1])
  }

  max(left.size, right.size) <= 1 or (left is [a, b] and right == [b, a])
}
