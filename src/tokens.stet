// Splits a line of notes into numbers, names, other words and symbols.
import ./digits { Digits, is_digit, parse_number }
import ./names { Meaning, Names, is_word_char, word_key }

pub data Number { value: Int, width: Int, digits: Digits }

pub type Kind =
  | number(Number)
  | figures(parts: List<Number>, separator: Char)  // as in 2081-01-15, 10:30 and 2.5
  | name(Meaning)
  | word
  | symbol(Char)

// How a name is written. An everyday one is also an ordinary word, and an inflected one has a
// postposition.
pub type Form = bare | everyday | inflected

pub data Token { start: Int, end: Int, kind: Kind, form: Form = :bare }

const everyday_words: List<Text> = ["may", "march", "mar", "sun", "sat", "wed", "ad"]

pub fn split(line: [Char], names: Names) -> List<Token> {
  var tokens = List<Token>(), at = skip(line, 0, c => c.is_space())
  while line.get(at) is some(first) {
    token = if is_digit(first) {
      read_figures(line, at)
    } else if is_word_char(first) {
      read_word(line, at, names)
    } else {
      Token { start: at, end: at + 1, kind: :symbol(first) }
    }

    at = skip(line, token.end, c => c.is_space())
    if token.kind is :name(:months(_)) { part_year_from_day(edit tokens) }
    tokens.push(token)
  }

  tokens
}

// In "1 Baisakh 2081/13 April", the figures before the month belong to two dates.
fn part_year_from_day(edit tokens: List<Token>) {
  last = tokens.last() else return
  :figures([year, day], separator) = last.kind else return
  if year.width != 4 { return }

  middle = last.start + year.width
  tokens.truncate(tokens.size - 1)
  tokens.push(Token { start: last.start, end: middle, kind: :number(year) })
  tokens.push(Token { start: middle, end: middle + 1, kind: :symbol(separator) })
  tokens.push(Token { start: middle + 1, end: last.end, kind: :number(day) })
}

fn skip(line: [Char], start: Int, is_skipped: fn(Char) -> Bool) -> Int {
  var at = start
  while line.get(at) is some(c) and is_skipped(c) { at += 1 }
  at
}

// Reads a number, and any more that one kind of separator joins to it.
fn read_figures(line: [Char], start: Int) -> Token {
  separator = line.get(skip(line, start, is_digit)) else ' '
  is_separator = separator is '-' | '–' | '/' | '.' | ':' | '।'
  var parts = List<Number>(), at = start
  loop {
    end = skip(line, at, is_digit)
    value = parse_number(line[at..end]) else return Token { start, end, kind: :word }
    parts.push(Number { value, width: end - at, digits: Digits.of(line[at]) })
    at = end + 1
    if is_separator and line.get(end) == separator and line.get(at) is some(c) and is_digit(c) {
      continue
    }

    return Token {
      start,
      end,
      kind: if parts is [only] { :number(only) } else { :figures(parts, separator) },
    }
  }
}

// Reads the longest name that begins here, or else one word.
fn read_word(line: [Char], start: Int, names: Names) -> Token {
  var token = Token { start, end: skip(line, start, is_word_char), kind: :word }
  var key = "", at = start
  while line.get(at) is some(first) and is_word_char(first) {
    end = skip(line, at, is_word_char)
    word = Text.from_chars(line[at..end])
    key.add(word_key(word))
    past_dot = if line.get(end) == '.' { end + 1 } else { end }
    if names.meaning(key) is some(meaning) {
      form: Form = if everyday_words.has(word) {
        :everyday
      } else if names.has(key) {
        :bare
      } else {
        :inflected
      }

      token = Token {
        start,
        end: if names.is_abbreviation(key) { past_dot } else { end },
        kind: :name(meaning),
        form,
      }
    }

    if not names.may_continue(key) { break }
    key.push(' ')
    at = skip(line, past_dot, c => c.is_space())
  }

  token
}
