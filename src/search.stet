// Searches the notes for dates, a line at a time.
part of mentions

// Each date ends after the one before, so no two of them share the place for a counterpart.
pub spec fn are_in_order(found: [Mention], from: Int, to: Int) -> Bool {
  every i in 0..found.size {
    from < found[i].end <= to and every j in 0..i { found[j].end < found[i].end }
  }
}

pub spec fn end_outside_code(found: [Mention], text: [Char]) -> Bool {
  every mention in found {
    text.get(mention.end - 1) is some(last) and not may_be_code(last)
  }
}

pub fn find(text: [Char], setup: Setup) -> List<Mention> {
  claim are_in_order(result, 0, text.size)
  claim end_outside_code(result, text)

  var lines = lines_of(text), line_number = 0
  var found = List<Mention>(), previous: Line? = none, layout = Layout {}
  while lines.next() is some(stretch) {
    invariant are_in_order(found, 0, min(lines.start, text.size))
    invariant end_outside_code(found, text)

    line_number += 1
    chars = text[stretch.start..stretch.end]
    if chars.any(is_digit) {
      var line = Line(tokens.split(chars, setup.names), setup.order)
      var here = line.mentions(line_number, stretch.start)
      if previous is some(above) {
        if above.ends_with_date() and line.starts_with_year() { found[found.size - 1].doubt_year() }

        if above.ends_with_year() and line.first_date == 0 { here[0].doubt_year() }
      }

      if not here.is_empty() { here[0].may_be_wrapped = breaks_off(text[..stretch.start]) }
      footing = layout.pass_line(chars, here)
      set_footing(edit here, footing)
      found.append(here)
      previous = line
    } else {
      _ = layout.pass_line(chars, [])
      previous = none
    }
  }

  add_month_clues(edit found, text, setup.names)
  add_hints(edit found, text, setup.names)
  found
}

// The writer may have given a year that wasn't read, and then inferring one would overrule them.
fn Mention.doubt_year(edit self) {
  if @role != :day or @has_year() { return }
  @role = :unclear(:split_year)
  @shapes.clear()
}

fn Line.ends_with_date(self) -> Bool {
  @used > 0 and @tokens[@used..].all(token => token.kind == :symbol(','))
}

fn Line.starts_with_year(self) -> Bool {
  opening = Line(@tokens.first_items(2), @order)  // A later date may have used these up.
  @first_date != 0 and opening.year_at(0)?.year is some(:full(year)) and is_likely_year(year)
}

fn Line.ends_with_year(self) -> Bool {
  @year_before(@tokens.size)?.year is some(:full(year)) and is_likely_year(year)
}

// A date that's made of the tokens `first..next`.
data Phrase {
  first: Int,
  next: Int,
  role: Role,
  shapes: List<Shape> = [],
  last_day: Day? = none,
  digits: Digits = :western,
  is_short: Bool = false,
}

fn Line.mentions(edit self, line_number: Int, offset: Int) -> List<Mention> {
  proved require tokens.are_in_order(@tokens, @end())

  claim are_in_order(result, offset, offset + @end())
  claim every mention in result {
    any token in @tokens { mention.end == offset + token.end and not token.is_code() }
  }

  var found = List<Mention>()
  for at in 0..@tokens.size {
    invariant every mention in found {
      every unread in max(at, @used)..@tokens.size { mention.end < offset + @tokens[unread].end }
    }

    core = @phrase_at(at) else {
      if @bare_figures(at, line_number, offset) is some(figures) { found.push(figures) }
      continue
    }

    phrase = @with_era(core)
    if @would_break_name(phrase) { continue }

    leading = if @tokens[phrase.first].kind is :name(:weekday(day)) {
      some(day)
    } else {
      @weekday_before(phrase.first)
    }

    trailing = if leading is none { @weekday_after(phrase.next) } else { none }
    found.push(Mention {
      line: line_number,
      start: offset + @tokens[phrase.first].start,
      end: offset + @tokens[phrase.next - 1].end,
      role: phrase.role,
      shapes: phrase.shapes,
      last_day: phrase.last_day,
      weekday: if trailing is some(place) { @weekday(place) } else { leading },
      digits: phrase.digits,
      is_entry: @dates_entry(phrase),
      is_short: phrase.is_short,
      is_in_heading: @is_heading(),
    })

    @first_date = @first_date else phrase.first
    @used = if trailing is some(place) { place + 1 } else { phrase.next }
  }

  found
}

fn Line.phrase_at(self, at: Int) -> Phrase? {
  claim if result is some(phrase) { @used <= at < phrase.next and @can_end_date(phrase.next) }

  match (try @token(at)).kind {
    :name(:months(months)) => @named_date(at, months)
    :figures(parts, separator) => @numeric_date(at, parts, separator) else @short_date(at)
    :number(_) => @year_heading(at) else @short_date(at)
    else => none
  }
}

// Takes in a BS or an AD on either side, and keeps the shapes that agree with it.
fn Line.with_era(self, take phrase: Phrase) -> Phrase {
  claim result.next >= old phrase.next
  claim if @can_end_date(old phrase.next) { @can_end_date(result.next) }

  if @era(phrase.first - 1) is not none {
    phrase.first -= 1
  } else if @era(phrase.next) is some(era) {
    // In "13 April 2024 BS 2081 Baisakh 1", the era is the second date's.
    if phrase.shapes.any(shape => shape.calendar == era) or not @is_numeric(phrase.next + 1) {
      phrase.next += 1
    }
  }

  for at in phrase.first..phrase.next {
    if @era(at) is some(era) { phrase.shapes.retain(shape => shape.calendar == era) }
  }

  phrase
}

fn Line.dates_entry(self, phrase: Phrase) -> Bool {
  if not @opens_entry(phrase.first) or phrase.role == :unclear(:fraction) { return false }

  // "March 2022 was dry" is prose.
  phrase.role is not :period(_) or @is_heading() or not @tokens[phrase.next..].any(is_prose_token)
}

// An entry's date is the first on its line. The line is a heading, or has no prose before the date.
fn Line.opens_entry(self, first: Int) -> Bool {
  @used == 0 and (@is_heading() or first <= @first_prose)
}
