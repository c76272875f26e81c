// Tells a date from part of a file's name, a link or a sample's code.
part of mentions

// A counterpart would break a file name, a link or a sample's code, such as IMG_13Apr2024.jpg.
fn Line.would_break_name(self, phrase: Phrase) -> Bool {
  (first, next) = (phrase.first, phrase.next)
  if [first - 2, first - 1].all(at => @is_symbol(at, "[")) and @is_symbol(next, "]#|") {
    return true
  }

  for at in first + 1..next {
    if not @touches(at) { return false }
  }

  @is_tied_to_word(first, -1) or @is_tied_to_word(next - 1, 1)
}

// The limit keeps a long row of dates from taking quadratic time.
const max_file_name_tokens = 20

// Goes from the token `from` in the direction of `step`, over what a file's name may be made of.
fn Line.is_tied_to_word(self, from: Int, step: Int) -> Bool {
  for distance in 1..=max_file_name_tokens {
    at = from + distance * step
    if not @touches(max(at, at - step)) { return false }
    match @tokens[at].kind {
      :word => return true
      // A dash or dots in prose, as in "2024-04-13--rain".
      :symbol('-' | '.') if @tokens[at - step].kind == @tokens[at].kind => return false
      :symbol(symbol) if symbol is not '-' | '/' | '.' | '_' | '=' | '\\' => return false
      else => {}
    }
  }

  false
}
