// Whether two names or places look the same on a sheet. Text that's pasted there can bring
// characters that nobody sees.

const unseen: [Str] = ["\u{ad}", "\u{200b}", "\u{200c}", "\u{200d}", "\u{2060}", "\u{feff}"]

const spaces: [Str] = [
  " ",
  "\u{a0}",
  "\u{2000}",
  "\u{2001}",
  "\u{2002}",
  "\u{2003}",
  "\u{2004}",
  "\u{2005}",
  "\u{2006}",
  "\u{2007}",
  "\u{2008}",
  "\u{2009}",
  "\u{200a}",
  "\u{202f}",
]

// Returns the words that can be seen, in lower case and each after one space. `starts_word` says
// that a word begins with the next thing that's seen.
spec fn as_seen(rest: [u8], starts_word: Bool) -> [u8] {
  claim if rest.last() is some(last) and is_plain(last) { result.last() == last.lower_ascii() }

  first = rest.first() else return []
  if unseen.first_where(mark => rest.starts_with(mark)) is some(mark) {
    as_seen(rest[mark.size..], starts_word)
  } else if spaces.first_where(space => rest.starts_with(space)) is some(space) {
    as_seen(rest[space.size..], true)
  } else {
    (if starts_word { [' '] } else { [] }) + [first.lower_ascii()] + as_seen(rest[1..], false)
  }
}

pub spec fn is_same_text_spec(a: Str, b: Str) -> Bool {
  as_seen(a.bytes, true) == as_seen(b.bytes, true)
}

// Each load is compared with every truck's, so this builds no text.
pub fn is_same_text(a: Str, b: Str) -> Bool {
  claim result == is_same_text_spec(a, b)

  // This settles most pairs of names at once.
  if a.bytes.last() is some(a_last)
      and b.bytes.last() is some(b_last)
      and is_plain(a_last)
      and is_plain(b_last)
      and a_last.lower_ascii() != b_last.lower_ascii() {
    return false
  }

  have_same_words(a, b)
}

// True if the byte is a whole character, and one that's seen.
fn is_plain(byte: u8) -> Bool { byte is '!'..='~' }

fn have_same_words(a: Str, b: Str) -> Bool {
  claim result == is_same_text_spec(a, b)

  var left = a.bytes, right = b.bytes, left_starts_word = true, right_starts_word = true
  loop {
    invariant is_same_text_spec(a, b)
      == (as_seen(left, left_starts_word) == as_seen(right, right_starts_word))

    if first_blank(left) is some(blank) {
      left = left[blank.size..]
      left_starts_word = left_starts_word or blank.is_space
    } else if first_blank(right) is some(blank) {
      right = right[blank.size..]
      right_starts_word = right_starts_word or blank.is_space
    } else if left.is_empty() or right.is_empty() {
      return left.is_empty() and right.is_empty()
    } else if left_starts_word != right_starts_word
        or left[0].lower_ascii() != right[0].lower_ascii() {
      return false
    } else {
      left = left[1..]
      right = right[1..]
      left_starts_word = false
      right_starts_word = false
    }
  }
}

// A space, or a character that isn't seen at all. Its size is in bytes.
data Blank { size: Int, is_space: Bool }

// Returns the blank that the UTF-8 begins with, if any.
fn first_blank(rest: [u8]) -> Blank? {
  match rest {
    [' ', ..] => Blank { size: 1, is_space: true }
    [0xc2, 0xa0, ..] => Blank { size: 2, is_space: true }
    [0xe2, 0x80, 0x80..=0x8a | 0xaf, ..] => Blank { size: 3, is_space: true }
    [0xc2, 0xad, ..] => Blank { size: 2, is_space: false }
    [0xe2, 0x80, 0x8b..=0x8d, ..] | [0xe2, 0x81, 0xa0, ..] | [0xef, 0xbb, 0xbf, ..] => Blank {
      size: 3,
      is_space: false,
    }
    else => none
  }
}
