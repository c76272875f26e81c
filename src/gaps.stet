// Reads the text between two dates, to tell whether the writer meant them as a pair.
import ./mentions { Mention }
import ./names { Names, is_word_char }
import ./stretches { Stretch, line_around }
import ./tokens { Token }

// How a date is joined to the next one.
pub type Link =
  | declared  // A bracket, a slash, an equals sign or "i.e." says that they're the same day.
  | loose     // They're side by side, so they're a pair if they are the same day.
  | wrapped   // The same goes for these, but they're on two lines, so they may be two entries.
  | apart

pub fn Link.is_in_one_entry(self) -> Bool { self is :declared | :loose }

// Returns the link from each date to the next.
pub fn links(text: [Char], found: [Mention], names: Names) -> List<Link> {
  claim result.size == found.size
  claim every at, link in result {
    if link == :declared { found[at].needs_counterpart() }
  }

  var all = List.filled(found.size, Link.apart)
  for at in 1..found.size {
    (first, second) = (found[at - 1], found[at])
    if first.role is :period(_) or second.role is :period(_) { continue }

    // In a row of ratios, one would match the date by chance too often.
    if first.role == :bare_figures and second.role == :bare_figures { continue }

    follows_pair = all.get(at - 2) is some(:declared)
    next_char = text[second.end..].first_where(c => c != ' ') else ' '
    link = link_of(text[first.end..second.start], follows_pair, next_char, names)
    if link == :wrapped and not may_wrap(first, second, text, names) { continue }

    // Neither "sprouted 12/20 (13 April)" nor "13 April (20-10-10 applied)" is a wrong pair.
    may_be_amount =
      first.role == :bare_figures or (second.role == :bare_figures and is_word_char(next_char))
    all[at - 1] = if link == :declared and may_be_amount { :loose } else { link }

    // "1 Baisakh / 13 April / 2 Baisakh / 14 April" is two pairs, and not three.
    if all[..at] is [.., :declared, :declared, :declared] { all[at - 2] = :loose }
  }

  all
}

// A bracket may be this many words from its date, as in "13 April at first light (1 Baisakh)".
const max_words_before_bracket = 3

fn link_of(gap: [Char], follows_pair: Bool, next_char: Char, names: Names) -> Link {
  line_breaks = gap.count(c => c == '\n')
  if line_breaks > 1 { return :apart }

  max_words_outside = if gap.any(c => c is '(' | '[' | '{') { max_words_before_bracket } else { 0 }
  last_line = gap.find('\n') else 0
  var depth = 0, signs = 0, words_outside = 0, is_stated = false
  var is_vague = false, is_in_remark = false
  for part in without_times(tokens.split(gap, names), gap) {
    match wording(part, gap) {
      :opening => depth += 1
      :closing => {
        depth -= 1
        if depth <= 0 { is_in_remark = false }
      }

      // A remark that has been closed has no say, as in "1 Baisakh (Nepali new year), 14 April".
      :vague | :prose if depth > 0 => is_in_remark = true
      _ if depth > 0 => {}

      // In "1 Baisakh (13 April) / 2 Baisakh", the slash only parts the items of a list.
      :slash if follows_pair and depth < 0 => {}
      :slash | :equals => signs += 1
      :same_day => is_stated = true
      :calendar => if part.start >= last_line { is_stated = true }
      :neutral => {}
      :vague => is_vague = true
      :prose => {
        is_vague = true
        words_outside += 1
        if words_outside > max_words_outside { return :apart }
      }
    }
  }

  if words_outside > 0 and depth <= 0 { return :apart }

  // A remark whose bracket was never closed doesn't run on into the next entry.
  if is_vague or is_in_remark {
    return if line_breaks == 0 or (depth > 0 and next_char is ')' | ']' | '}') {
      :loose
    } else {
      :wrapped
    }
  }

  // A row of signs at a line's end is a rule, or part of a heading.
  has_sign = if line_breaks == 0 { signs > 0 } else { signs == 1 }
  if depth > 0 or has_sign or is_stated { return :declared }
  if line_breaks == 0 { :loose } else { :wrapped }
}

// The one line break between two dates follows a comma, or both name their calendars.
fn may_wrap(first: Mention, second: Mention, text: [Char], names: Names) -> Bool {
  (above, below) = (line_around(first.start, text), line_around(second.start, text))
  if mentions.are_two_items(text[above.start..above.end], text[below.start..below.end]) {
    return false
  }

  text[first.end..above.end].last_where(c => not c.is_space() and c is not '*' | '_') == ','
    or (names_calendar(first, above, text, names) and names_calendar(second, below, text, names))
}

// The name is part of the date, or is beside it with no prose in between.
fn names_calendar(date: Mention, line: Stretch, text: [Char], names: Names) -> Bool {
  chars = text[line.start..line.end]
  var is_named = false
  for part in tokens.split(chars, names) {
    place = line.start + part.start
    kind = wording(part, chars)
    if kind == :calendar or part.kind is :name(:era(_)) { is_named = true }
    if kind == :prose and place >= date.end { break }
    if kind == :prose and place < date.start { is_named = false }
  }

  is_named
}

// रोज ७ is the seventh day of the week.
const time_words: List<Text> = [
  "at", "about", "around", "o", "clock", "h", "hr", "hrs", "hours", "baje", "noon", "midday",
  "midnight", "dawn", "dusk", "morning", "afternoon", "evening", "night", "बजे", "बजेर", "बजेतिर",
  "मिनेट", "साढे", "सवा", "पौने", "बिहान", "दिउँसो", "साँझ", "बेलुका", "राति", "रोज",
]

// Leaves out any time of day that comes just before a sign, or words such as "i.e.".
pub fn without_times(take parts: List<Token>, chars: [Char]) -> List<Token> {
  var times = Set<Int>(), is_before_sign = false
  for at, part in reverse parts {
    if is_before_sign and is_in_time(at, parts, chars) {
      times.add(part.start)
      continue
    }

    match wording(part, chars) {
      :same_day | :equals | :slash | :calendar => is_before_sign = true
      :neutral => {}
      else => is_before_sign = false
    }
  }

  if not times.is_empty() { parts.retain(part => not times.has(part.start)) }
  parts
}

// A number is only part of a time if a word beside it is.
fn is_in_time(at: Int, parts: [Token], chars: [Char]) -> Bool {
  if parts[at].kind is not :number(_) | :figures(_, _) { return is_time_word(parts[at], chars) }
  [at - 1, at + 1].any(beside => parts.get(beside) is some(part) and is_time_word(part, chars))
}

fn is_time_word(part: Token, gap: [Char]) -> Bool {
  part.kind == :name(:half_day)
    or (part.kind is :word | :name(:unit) and time_words.has(part.key_in(gap)))
}

// What one word or symbol says about the dates on either side.
type Wording =
  | opening
  | closing
  | slash
  | equals
  | same_day
  | calendar  // as in "1 Baisakh, English date 13 April"
  | neutral
  | vague  // as in "1 Baisakh (was 14 April)", where a plan may have changed
  | prose

// These aren't built-in names, since a team may have made them labels.
const calendar_words: List<Text> = [
  "english", "gregorian", "nepali", "bikram", "sambat", "अंग्रेजी", "अङ्ग्रेजी", "नेपाली",
]

const vague_words: List<Text> = ["is", "was", "falls", "fell", "on", "same", "as", "also"]

fn wording(part: Token, gap: [Char]) -> Wording {
  match part.kind {
    :symbol('(' | '[' | '{') => :opening
    :symbol(')' | ']' | '}') => :closing
    :symbol('/') => :slash
    :symbol('=') => :equals
    :symbol(_) | :figures(_, ':') => :neutral
    :name(:range) => :vague
    :name(:that_is) => :same_day
    :name(:weekday(_) | :era(_) | :choice | :filler | :within | :unit | :half_day) => :neutral
    :word | :name(:label) => {
      key = part.key_in(gap)
      if calendar_words.has(key) { return :calendar }
      if vague_words.has(key) { return :vague }
      if key == "calendar" or part.kind != :word { :neutral } else { :prose }
    }
    else => :prose
  }
}
