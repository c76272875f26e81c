// Finds a writer's counterpart that can't be read as a date, as in "1 Baisakh (13 Aprl)". Its form
// doesn't tell it from a count, so this looks for the parts of the counterpart that's due.
import ./calendar { Date, Extent }
import ./digits { is_digit }
import ./gaps
import ./mentions { Mention, Side }
import ./names { NamedMonth, Names }
import ./tokens { Token }

const max_distance = 48

pub fn is_beside(text: [Char], found: [Mention], at: Int, due: Extent, names: Names) -> Bool {
  from = found[..at].last_items(max_distance).last_where(other => is_another_date(other, due))?.end
    else 0
  to = found[at + 1..].first_items(max_distance)
      .first_where(other => is_another_date(other, due))?.start
    else text.size
  before = text[from..found[at].start].last_items(max_distance)
  after = text[found[at].end..to].first_items(max_distance)
  is_range = due.last is not none
  scraps = [Scrap.of(before, :before, is_range, names), Scrap.of(after, :after, is_range, names)]
  either_day(due, day => scraps.any(scrap => scrap.may_be(day, names)))
    or is_in_bracket(after, due, names)
}

// A short date may be all that can be read of a garbled counterpart.
fn is_another_date(mention: Mention, due: Extent) -> Bool {
  mention.role == :day
    and not (mention.is_short and mention.shapes.any(shape => shape.calendar == due.first.calendar))
}

// What follows a date begins with a number and an unknown word in brackets, and either fits.
pub fn is_in_bracket(after: [Char], due: Extent, names: Names) -> Bool {
  (number, key) =
    number_and_word(after.first_items(max_distance), due.last is not none, names) else return false
  number == due.first.day or either_day(due, day => names.resembles(key, month_of(day)))
}

fn either_day(days: Extent, is_wanted: fn(Date) -> Bool) -> Bool {
  is_wanted(days.first) or (days.last is some(last) and is_wanted(last))
}

// Beside a range, "1-3 Baisak" and "1 to 3 Baisak" are read as "1 Baisak".
fn tokens_in(chars: [Char], is_range: Bool, names: Names) -> List<Token> {
  all = tokens.split(chars, names)
  if not is_range { return all }

  var kept = List<Token>()
  for token in all {
    if token.kind is :figures([first, last], '-' | '–') and max(first.width, last.width) <= 2 {
      kept.push(Token { ..token, kind: :number(first) })
    } else if token.kind is :number(last) and last.width <= 2 and open_range(kept) is some(first) {
      kept.truncate(first + 1)
    } else {
      kept.push(token)
    }
  }

  kept
}

// Finds the first day, if the tokens end in "1 to", "1st-" or १ गतेदेखि.
fn open_range(before: [Token]) -> Int? {
  joiner = try before.last()
  if joiner.in_range is not some(:to | :onward) and joiner.kind is not :symbol('-' | '–' | '—') {
    return none
  }

  at = try before[..before.size - 1].find_last_where(token => token.kind is not :name(:day_word(_)))
  if before[at].kind is :number(day) and day.width <= 2 { at } else { none }
}

fn month_of(date: Date) -> NamedMonth { NamedMonth { calendar: date.calendar, month: date.month } }

// Reads "(1 Sawan)" or "(Sawan 1)" from the start of what follows a date.
fn number_and_word(after: [Char], is_range: Bool, names: Names) -> (Int, Text)? {
  opening = try after.find('(')
  inside = after[opening + 1..opening + try after[opening..].find(')')]
  if not is_end_of_date(after[..opening], names) { return none }

  var parts = tokens_in(inside, is_range, names)
  parts.retain(token => match token.kind {
    :symbol('.' | ',' | '-' | '*' | '_') => false
    // गते only follows a day, but "1st" may count visits.
    :name(:day_word(_)) => token.text_in(inside).is_ascii()
    else => true
  })

  [first, second] = parts else return none
  (figure, word) = if first.kind == :word { (second, first) } else { (first, second) }
  :number(number) = figure.kind else return none
  if word.kind != :word or number.value is not 1..=32 { return none }
  (number.value, word.key_in(inside))
}

// Only the date's emphasis, its weekday or one line break comes before the bracket.
fn is_end_of_date(gap: [Char], names: Names) -> Bool {
  kinds = tokens.split(gap, names).map(token => token.kind)
  gap.count(c => c == '\n') <= 1
    and kinds.filter(kind => kind is not :symbol('*' | '_')) is []
      | [:name(:weekday(_))]
      | [:symbol(','), :name(:weekday(_))]
}

// The numbers and words on one side of a date, nearest first.
type Scrap {
  parts: List<Part> = [],
  is_declared: Bool = false,  // A bracket, a slash, an equals sign or "i.e." joins them to it.
  has_day_word: Bool = false,
}

type Part = number(Int) | word(Text)

fn Scrap.of(chars: [Char], side: Side, is_range: Bool, names: Names) -> Scrap {
  var scrap = Scrap {}
  if not chars.any(is_digit) { return scrap }

  var all = gaps.without_times(tokens_in(chars, is_range, names), chars)
  if side == :before { all.reverse() }
  for token in all {
    if scrap.parts.is_empty()
        and token.kind is :symbol('(' | '[' | '{' | '/' | '=') | :name(:that_is) {
      scrap.is_declared = true
    }

    if side.line_breaks(token, chars) > (if scrap.is_declared { 2 } else { 0 }) { break }
    if token.kind is not :name(_) | :symbol(_) and looks_like_file_name(token.start, chars) {
      break
    }

    match token.kind {
      :name(:unit) | :symbol('%' | '°') => {
        if side == :after { _ = scrap.parts.pop() }
        break
      }
      :code => break
      _ if scrap.parts.size >= 3 => break
      :symbol(')' | ']' | '}') => if scrap.parts.is_empty() {
        scrap.is_declared = false
      } else {
        break
      }
      :number(number) | :figures([number, _], _) if number.is_money => break
      :number(number) => scrap.parts.push(:number(number.value))
      :figures(numbers, separator) if separator != ':' => {
        var more = numbers.map(number => Part.number(number.value))
        if side == :before { more.reverse() }
        scrap.parts.append(more)
      }
      :word | :name(:months(_)) => scrap.parts.push(:word(token.key_in(chars)))
      :name(:day_word(_)) => scrap.has_day_word = true
      else => {}
    }
  }

  scrap
}

// A photo is often named for its entry's day.
fn looks_like_file_name(at: Int, chars: [Char]) -> Bool {
  start = (chars[..at].find_last_where(c => c.is_space()) else -1) + 1
  run = chars[start..]
  name =
    Text.from_chars(run[..run.find_where(c => c.is_space()) else run.size]).trim_chars(surroundings)
  name.has('_') or (name.cut_last('.').1 is some(ending) and ending.bytes[0].is_letter())
}

const surroundings = ascii_set("()[]_*.,:;")

fn Scrap.may_be(self, due: Date, names: Names) -> Bool {
  (day, month) = (Part.number(due.day), Part.number(due.month))
  nearest = @parts.first_items(2)
  named = month_of(due)
  if nearest.has(day) and nearest.any(part => part is :word(key) and names.resembles(key, named)) {
    return true
  }

  has_year = @parts.any(part => part is :number(year) and due.year - 1 <= year <= due.year + 1)
  if not @is_declared { return has_year and @parts.has(day) and @parts.has(month) }

  // "(Rai 2024: 12)" cites a page.
  if @parts is [:word(_), :number(year), ..] and year > 32 { return false }
  if has_year { return @parts.any(part => part is :number(1..=32)) }
  if @parts.any(part => part is :word(_)) { return false }
  nearest == [day, month] or nearest == [month, day] or (nearest == [day] and @has_day_word)
}
