// Whether two names or places look the same on a sheet. Text that's pasted there can bring
// characters that nobody sees.

const unseen: [Str] = ["\u{ad}", "\u{200b}", "\u{200c}", "\u{200d}", "\u{2060}", "\u{feff}"]

const spaces: [Str] = [
  " ",
  "\u{a0}",
  "\u{2000}",
  "\u{2001}",
  "\u{2002}",
  "\u{2003}",
  "\u{2004}",
  "\u{2005}",
  "\u{2006}",
  "\u{2007}",
  "\u{2008}",
  "\u{2009}",
  "\u{200a}",
  "\u{202f}",
]

// Returns the words that can be seen, in lower case and each after one space. `starts_word` says
// that a word begins with the next thing that's seen.
spec fn as_seen(rest: [u8], starts_word: Bool) -> [u8] {
  first = rest.first() else return []
  if unseen.first_where(mark => rest.starts_with(mark)) is some(mark) {
    as_seen(rest[mark.size..], starts_word)
  } else if spaces.first_where(space => rest.starts_with(space)) is some(space) {
    as_seen(rest[space.size..], true)
  } else {
    (if starts_word { [' '] } else { [] }) + [first.lower_ascii()] + as_seen(rest[1..], false)
  }
}

pub spec fn look_alike(a: Str, b: Str) -> Bool { as_seen(a.bytes, true) == as_seen(b.bytes, true) }
