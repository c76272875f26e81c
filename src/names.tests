const asar = NamedMonth { calendar: :bs, month: 3 }
const asoj = NamedMonth { calendar: :bs, month: 6 }

test "a name is found whatever its case, joiners or postposition" {
  var names = Names()
  names.add("Asar", :months([asar]))
  names.add("असार", :months([asar]))
  expect names.meaning(word_key(each("ASAR", "असा\u{200d}र", "असारमा"))) == :months([asar])
  expect names.meaning(word_key(each("Asarko", "असारे", "मा"))) is none
}

test "a spelling may name two months, but not two kinds of thing" {
  var names = Names()
  for month in [asar, asoj, asar] { names.add("Ash.", :months([month])) }
  expect names.meaning("ash") == :months([asar, asoj])
  expect names.add("Ash", :weekday(:monday)) fails :taken
  expect names.add("Sun", :weekday(:monday)) fails :taken
  expect names.add(each("", ".", "M3", "a-b"), :label) fails :not_a_word
}

test "a spelling may have several words" {
  expect Names().may_continue("वि") and Names().meaning("वि सं") == :era(:bs)
}

test "a word resembles a month if it's one slip from a spelling" {
  var names = Names()
  names.add("Ashadh", :months([asar]))
  expect names.resembles(each("ashadh", "asadh", "aashadh", "ashedh", "ashahd"), asar)
  expect not names.resembles(each("", "asad", "ashore"), asar)
    and not names.resembles("ashadh", asoj)
}
