// Reads the text between two dates, to tell whether the writer meant them as a pair.
import ./mentions { Mention }
import ./names { Names }
import ./tokens

// How a date is joined to the next one.
pub type Link =
  | declared  // A bracket, a slash, an equals sign or "i.e." says that they're the same day.
  | loose     // They're side by side, so they're a pair if they are the same day.
  | apart

// Returns the link from each date to the next.
pub fn links(text: [Char], found: [Mention], names: Names) -> List<Link> {
  var all = List.filled(found.size, Link.apart)
  for at in 1..found.size {
    (first, second) = (found[at - 1], found[at])
    if first.role is :period(_) or second.role is :period(_) { continue }
    follows_pair = all.get(at - 2) is some(:declared)
    all[at - 1] = link_of(text[first.end..second.start], follows_pair, names)
  }

  all
}

fn link_of(gap: [Char], follows_pair: Bool, names: Names) -> Link {
  line_breaks = gap.count(c => c == '\n')
  if line_breaks > 1 { return :apart }
  parts = tokens.split(gap, names)
  has_no_prose =
    parts.all(part => part.kind is :symbol(_) | :name(:weekday(_) | :era(_) | :that_is | :choice))
  if not has_no_prose { return :apart }

  depth = gap.count(c => c is '(' | '[' | '{') - gap.count(c => c is ')' | ']' | '}')

  // In "1 Baisakh (13 April) / 2 Baisakh", the slash only parts the items of a list.
  signs = gap.count(c => c == '=' or (c == '/' and not (follows_pair and depth < 0)))

  // A row of signs at a line's end is a rule, or part of a heading.
  has_sign = if line_breaks == 0 { signs > 0 } else { signs == 1 }
  if depth > 0 or has_sign or parts.any(part => part.kind == :name(:that_is)) { return :declared }
  if line_breaks == 0 { :loose } else { :apart }
}
