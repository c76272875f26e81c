// Finds the years in the whole sentence of each date in prose.
part of mentions

// The nearest year on each side gets a date flagged if it disagrees. The others only add readings,
// so a few will do, and a long sentence doesn't take quadratic time.
const max_years_on_each_side = 8

// What a sentence has that bears on a date's year, and the place of each in the notes.
type SentenceYears {
  years: List<(Int, Hint)> = [],
  year_in_words: Int? = none,
  dividers: List<Int> = [],
  end: Int,
}

// The result has the dates that are in prose and have no year, by their starts.
fn years_in_sentences(notes: Notes) -> Map<Int, YearClues> {
  var clues = Map<Int, YearClues>(), first = 0
  for paragraph in notes.paragraphs {
    dates = notes.found[first..position_after(paragraph, first, notes.found)]
    first += dates.size
    if not dates.any(date => date.lacks_year()) { continue }
    for passage in passages_in(paragraph, notes.text, dates, :year) {
      add_passage_years(edit clues, passage, mentions_in(passage, dates), notes)
    }
  }

  clues
}

fn add_passage_years(
  edit clues: Map<Int, YearClues>,
  stretch: Stretch,
  dates: [Mention],
  notes: Notes,
) {
  if not dates.any(date => notes.is_spoken_of(date, stretch.start)) { return }

  passage = Excerpt(stretch, notes.text, notes.names)
  for sentence in passage.sentences() {
    inside = mentions_in(sentence.stretch, dates)
    if inside.is_empty() { continue }
    years = SentenceYears.of(sentence, passage, notes)
    for date in inside {
      if notes.is_spoken_of(date, sentence.stretch.start) { clues[date.start] = years.about(date) }
    }
  }
}

// The date has no year, and is prose if its sentence begins at `start`.
fn Notes.is_spoken_of(self, date: Mention, start: Int) -> Bool {
  date.lacks_year()
    and (not date.is_entry or @text[start..date.start].find_last_where(c => c == '\n') is not none)
}

fn SentenceYears.of(sentence: Sentence, passage: Excerpt, notes: Notes) -> SentenceYears {
  Excerpt { line, chars, .. } = passage
  var found = SentenceYears { end: sentence.stretch.end }
  for at in sentence.first..sentence.next {
    place = passage.place(at)
    if is_divider(line.tokens[at]) { found.dividers.push(place) }
    if line.means(at, :other_year) { found.year_in_words = found.year_in_words else place }

    // A date in prose already goes by the full dates in its entry.
    if line.loose_year(at) is some(year)
        and line.is_called_year(at, chars)
        and notes.full_date_at(place) is none {
      found.years.push((place, year))
    }
  }

  found
}

fn SentenceYears.about(self, date: Mention) -> YearClues {
  limit = @dividers.get(@dividers.partition_point(place => place < date.start)) else @end
  years = @years[..@years.partition_point(((place, _)) => place < limit)]
  middle = years.partition_point(((place, _)) => place < date.start)
  YearClues {
    nearest: years_around(middle, 1, years),
    hints: years_around(middle, max_years_on_each_side, years),
    is_in_words: @year_in_words is some(place) and place < limit,
  }
}

fn years_around(middle: Int, count: Size, years: [(Int, Hint)]) -> List<Hint> {
  (years[..middle].last_items(count) + years[middle..].first_items(count)).map(((_, year)) => year)
}
