// Finds the years in the whole sentence of each date in prose.
part of mentions

// The nearest year on each side gets a date flagged if it disagrees. The others only add readings,
// so a few will do, and a long sentence doesn't take quadratic time.
const max_years_on_each_side = 8

// Some things in a sentence, and their places in the notes.
type Sentence {
  first_word: Int? = none,
  years: List<(Int, Hint)> = [],
  year_in_words: Int? = none,
  dividers: List<Int> = [],
}

// The result has the dates that are in prose and have no year, by their starts.
fn read_sentences(notes: Notes) -> Map<Int, YearClues> {
  var clues = Map<Int, YearClues>()
  for paragraph in notes.paragraphs {
    if not mentions_in(paragraph, notes.found).any(date => date.lacks_year()) { continue }
    for passage in passages_in(paragraph, notes.text, notes.found) {
      read_years(edit clues, passage, notes)
    }
  }

  clues
}

fn read_years(edit clues: Map<Int, YearClues>, passage: Stretch, notes: Notes) {
  if not mentions_in(passage, notes.found).any(date => notes.is_spoken_of(date, passage.start)) {
    return
  }

  chars = notes.text[passage.start..passage.end]
  line = Line(tokens.split(chars, notes.names), none)
  var sentence = Sentence {}
  for at, token in line.tokens {
    place = passage.start + token.start
    if line.ends_sentence(at, :before, chars) {
      sentence.tell(edit clues, place, notes)
      sentence = Sentence {}
    }

    if token.kind is not :symbol(_) { sentence.first_word = sentence.first_word else place }
    if token.kind is :symbol(':' | '|') { sentence.dividers.push(place) }
    if line.means(at, :other_year) { sentence.year_in_words = sentence.year_in_words else place }

    // A date in prose already goes by the full dates in its entry.
    if line.loose_year(at) is some(year)
        and line.is_called_year(at, chars)
        and notes.full_date_at(place) is none {
      sentence.years.push((place, year))
    }
  }

  sentence.tell(edit clues, passage.end, notes)
}

// The date has no year, and is prose if its sentence begins at `start`.
fn Notes.is_spoken_of(self, date: Mention, start: Int) -> Bool {
  date.lacks_year()
    and (not date.is_entry or @text[start..date.start].find_last_where(c => c == '\n') is not none)
}

fn Sentence.tell(self, edit clues: Map<Int, YearClues>, end: Int, notes: Notes) {
  start = @first_word else return
  for date in mentions_in(Stretch { start, end }, notes.found) {
    if notes.is_spoken_of(date, start) { clues[date.start] = @about(date, end) }
  }
}

fn Sentence.about(self, date: Mention, end: Int) -> YearClues {
  // What a date introduces, after a colon or in the later cells of a row, is about other things.
  limit = @dividers.get(@dividers.partition_point(place => place < date.start)) else end
  years = @years[..@years.partition_point(((place, _)) => place < limit)]
  middle = years.partition_point(((place, _)) => place < date.start)
  YearClues {
    nearest: years_around(middle, 1, years),
    hints: years_around(middle, max_years_on_each_side, years),
    is_in_words: @year_in_words is some(place) and place < limit,
  }
}

fn years_around(middle: Int, count: Size, years: [(Int, Hint)]) -> List<Hint> {
  (years[..middle].last_items(count) + years[middle..].first_items(count)).map(((_, year)) => year)
}
