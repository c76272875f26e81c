// The two sets of digits that the team writes.

pub type Digit = Int where 0 <= it <= 9
pub type Digits = western | devanagari

pub fn Digits.write(self, digit: Digit) -> Char {
  claim digit_value(result) == digit

  match self {
    :western => ['0', '1', '2', '3', '4', '5', '6', '7', '8', '9'][digit]
    :devanagari => ['०', '१', '२', '३', '४', '५', '६', '७', '८', '९'][digit]
  }
}

pub fn digit_value(c: Char) -> Digit? {
  match c {
    '0'..='9' => Int(c) - Int('0')
    '०'..='९' => Int(c) - Int('०')
    else => none
  }
}

pub fn is_digit(c: Char) -> Bool { digit_value(c) is not none }
