// Splits a line of notes into numbers, names, other words, symbols and hidden code.
import ./code { hidden, may_be_code }
import ./digits { Digits, is_digit, parse_number }
import ./names { Meaning, Names, is_word_char, word_key }

pub data Number { value: Int, width: Int, digits: Digits, is_money: Bool }

pub type Kind =
  | number(Number)
  | figures(parts: List<Number>, separator: Char)  // as in 2081-01-15, 10:30 and 2.5
  | name(Meaning)
  | word
  | symbol(Char)
  | code

// How a name is written. An everyday one is also an ordinary word, and an inflected one has a
// postposition.
pub type Form = bare | everyday | inflected

// What a word says about a range of days that it's in or before.
pub type RangeWord =
  | opening  // It's followed by a date, though other labels may number something, as in "Day 3".
  | to
  | onward   // देखि, alone or as a postposition
  | closing  // as in १५सम्म

pub data Token { start: Int, end: Int, kind: Kind, form: Form = :bare, in_range: RangeWord? = none }

// `line` is the characters that the token was split from.
pub fn Token.chars_in(self, line: [Char]) -> [Char] { line[@start..@end] }
pub fn Token.text_in(self, line: [Char]) -> Text { Text.from_chars(@chars_in(line)) }
pub fn Token.key_in(self, line: [Char]) -> Text { word_key(@text_in(line)) }

fn range_word(key: Str) -> RangeWord? {
  if key == "to" { return :to }
  if key.ends_with("देखि") { return :onward }
  if key is "date" | "dates" | "miti" | "मिति" | "on" | "from" { return :opening }
  if key.trim_prefix("गते").starts_with("सम्म") { :closing } else { none }
}

const everyday_words: List<Text> = ["may", "march", "mar", "sun", "sat", "wed", "ad"]

// Each token ends after the one before, and within the first `size` characters.
pub spec fn are_in_order(tokens: [Token], size: Int) -> Bool {
  every i in 0..tokens.size {
    0 < tokens[i].end <= size and every j in 0..i { tokens[j].end < tokens[i].end }
  }
}

pub spec fn Token.is_code(self) -> Bool { @kind is :code | :symbol('`') }

// Only a token of code ends in code.
pub spec fn Token.shows_code(self, line: [Char]) -> Bool {
  @is_code() or (line.get(@end - 1) is some(last) and not may_be_code(last))
}

// Figures have room for a separator and a digit after their first number.
spec fn Token.can_be_parted(self, line: [Char]) -> Bool {
  if @kind is :figures([first, _], _) {
    0 < first.width
      and 0 <= @start
      and @start + first.width + 1 < @end <= line.size
      and every at in @start..@end { not may_be_code(line[at]) }
  }
}

pub fn split(line: [Char], names: Names) -> List<Token> {
  claim are_in_order(result, line.size)
  claim every token in result { token.shows_code(line) }

  var tokens = List<Token>(), at = skip(line, 0, c => c.is_space())
  while line.get(at) is some(first) {
    invariant 0 <= at <= line.size and are_in_order(tokens, at)
    invariant line.get(at) is not some('\n')
    invariant if tokens.last() is some(last) {
      last.can_be_parted(line)
        and last.start >= 0
        and are_in_order(tokens[..tokens.size - 1], last.start)
    }

    token = if first == hidden {
      Token { start: at, end: skip(line, at, c => c == hidden), kind: :code }
    } else if is_digit(first) {
      read_figures(line, at)
    } else if is_word_char(first) {
      read_word(line, at, names)
    } else {
      Token { start: at, end: at + 1, kind: :symbol(first) }
    }

    at = skip(line, token.end, c => c.is_space())
    if token.kind is :name(:months(_)) { part_year_from_day(edit tokens) }
    tokens.push(token)
  }

  tokens
}

// In "1 Baisakh 2081/13 April", the figures before the month belong to two dates.
fn part_year_from_day(edit tokens: List<Token>) {
  last = tokens.last() else return
  :figures([year, day], separator) = last.kind else return
  if year.width != 4 { return }

  middle = last.start + year.width
  tokens.truncate(tokens.size - 1)
  tokens.push(Token { start: last.start, end: middle, kind: :number(year) })
  tokens.push(Token { start: middle, end: middle + 1, kind: :symbol(separator) })
  tokens.push(Token { start: middle + 1, end: last.end, kind: :number(day) })
}

fn skip(line: [Char], start: Int, is_skipped: fn(Char) -> Bool) -> Int {
  claim start <= result <= max(start, line.size)
  claim if line.get(start) is some(c) and is_skipped(c) { start < result }
  claim if line.get(result) is some(c) { not is_skipped(c) }
  claim every at in start..result { line.get(at) is some(c) and is_skipped(c) }

  var at = start
  while line.get(at) is some(c) and is_skipped(c) { at += 1 }
  at
}

// Reads a number, and any more that one kind of separator joins to it.
fn read_figures(line: [Char], start: Int) -> Token {
  proved require line.get(start) is some(c) and is_digit(c)

  claim result.start == start and start < result.end <= line.size and result.can_be_parted(line)
  claim result.shows_code(line)

  separator = line.get(skip(line, start, is_digit)) else ' '
  is_separator = separator is '-' | '–' | '/' | '.' | ':' | '।'
  var parts = List<Number>(), at = start
  loop {
    invariant if parts.first() is some(first) { 0 < first.width and start + first.width < at }
    invariant line.get(at) is some(c)
      and is_digit(c)
      and every done in start..at { not may_be_code(line[done]) }

    end = skip(line, at, is_digit)
    value = parse_number(line[at..end]) else return Token { start, end, kind: :word }
    is_money = ends_with_currency(line[..at])
    parts.push(Number { value, width: end - at, digits: Digits.of(line[at]), is_money })
    at = end + 1
    if is_separator and line.get(end) == separator and line.get(at) is some(c) and is_digit(c) {
      continue
    }

    return Token {
      start,
      end,
      kind: if parts is [only] { :number(only) } else { :figures(parts, separator) },
    }
  }
}

// The text ends with $, Rs, रु or NPR, and then at most a dot, spaces and one line break.
fn ends_with_currency(text: [Char]) -> Bool {
  last = text.find_last_where(c => not c.is_space()) else return false
  if text[last..].count(c => c == '\n') > 1 { return false }
  end = if text[last] == '.' { last } else { last + 1 }
  start = match text[..end] {
    [.., '$'] => return true
    [.., 'R' | 'r', 'S' | 's'] | [.., 'र', '\u{941}'] => end - 2
    [.., 'N' | 'n', 'P' | 'p', 'R' | 'r'] => end - 3
    else => return false
  }

  start == 0 or not is_word_char(text[start - 1])
}

// Reads the longest name that begins here, or else one word.
fn read_word(line: [Char], start: Int, names: Names) -> Token {
  proved require line.get(start) is some(c) and is_word_char(c)

  claim result.start == start
    and start < result.end <= line.size
    and result.kind is :word | :name(_)
    and result.shows_code(line)

  var token = Token { start, end: skip(line, start, is_word_char), kind: :word }
  var key = "", at = start
  while line.get(at) is some(first) and is_word_char(first) {
    invariant start <= at
      and token.start == start
      and start < token.end <= line.size
      and token.kind is :word | :name(_)
      and token.shows_code(line)

    end = skip(line, at, is_word_char)
    word = Text.from_chars(line[at..end])
    key.add(word_key(word))
    if at == start { token.in_range = range_word(key) }
    past_dot = if line.get(end) == '.' { end + 1 } else { end }
    if names.meaning(key) is some(meaning) and not (meaning == :unit and is_initial(word)) {
      form: Form = if everyday_words.has(word) {
        :everyday
      } else if names.has(key) {
        :bare
      } else {
        :inflected
      }

      token = Token {
        start,
        end: if names.is_abbreviation(key) { past_dot } else { end },
        kind: :name(meaning),
        form,
        in_range: token.in_range,
      }
    }

    if not names.may_continue(key) { break }
    key.push(' ')
    at = skip(line, past_dot, c => c.is_space())
  }

  token
}

// As in "M. Gurung".
fn is_initial(word: Str) -> Bool { word.bytes is ['A'..='Z'] }
