import ./sample { team }

fn described(text: Str) -> Text {
  line = text.char_list()
  split(line, team().names)
    .map(token => {
      kind = match token.kind {
        :number(_) => "number"
        :figures(_, _) => "figures"
        :name(_) => token.form.name
        :word => "word"
        :code => "code"
        :symbol(_) => "symbol"
      }

      "{kind}({Text.from_chars(line[token.start..token.end])})"
    })
    .join(" ")
}

test "numbers that a separator joins are one token" {
  expect described("2081-01-15/२०२४।४।२७") == "figures(2081-01-15) symbol(/) figures(२०२४।४।२७)"
  expect described(" 10:30\u{a0}15. ") == "figures(10:30) number(15) symbol(.)"
  expect described("99999999999999999999") == "word(99999999999999999999)"
}

test "a name is a whole word, and only an abbreviation takes its dot" {
  expect described("15th Apr. April. Aprils")
    == "number(15) bare(th) bare(Apr.) bare(April) symbol(.) word(Aprils)"
  expect described("May may बैशाखमा") == "bare(May) everyday(may) inflected(बैशाखमा)"
}

test "a name may have several words" {
  expect described("वि.सं.२०८१ वि. सं B. Rai")
    == "bare(वि.सं.) number(२०८१) bare(वि. सं) word(B) symbol(.) word(Rai)"
}
