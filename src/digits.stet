// The two sets of digits that the team writes.

pub type Digit = Int where 0 <= it <= 9
pub type Digits = western | devanagari

pub fn Digits.of(digit: Char) -> Digits {
  if digit is '०'..='९' { :devanagari } else { :western }
}

pub fn Digits.write(self, digit: Digit) -> Char {
  claim digit_value(result) == digit

  match self {
    :western => ['0', '1', '2', '3', '4', '5', '6', '7', '8', '9'][digit]
    :devanagari => ['०', '१', '२', '३', '४', '५', '६', '७', '८', '९'][digit]
  }
}

pub fn digit_value(c: Char) -> Digit? {
  match c {
    '0'..='9' => Int(c) - Int('0')
    '०'..='९' => Int(c) - Int('०')
    else => none
  }
}

pub fn is_digit(c: Char) -> Bool { digit_value(c) is not none }

// Reads a number in either set of digits. Returns none for anything else, or if it's too large.
pub fn parse_number(text: [Char]) -> Int? {
  if text.is_empty() { return none }
  var number = 0
  for c in text {
    number = try (try number.checked_mul(10)).checked_add(try digit_value(c))
  }

  number
}

test "numbers are read in either set of digits" {
  expect parse_number(each("2081", "२०८१", "0२0८1").char_list()) == 2081
  expect parse_number(each("", "-1", "1a", "99999999999999999999").char_list()) is none
}
