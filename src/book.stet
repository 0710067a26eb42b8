// The file in which the line is kept from day to day.
import io
import json { Json }
import ./morning { Morning, Register }
import ./sheet

pub data Book { register: Register }

Book is Json { is_saved = true }

// Why the book can't be used, as a message that follows its name.
pub data Unusable { message: Text }

pub fn Book.enter(edit self, written: Str) -> Morning {
  held = morning.hold(@register, sheet.parse(written))
  @register = held.register
  held
}

fn encode(book: Book) -> List<u8> { (json.pretty(json.encode(book)) + "\n").into_bytes() }

// A missing book isn't taken for an empty one, since a mistyped name would then start a second
// line.
fn decode(contents: [u8]?) -> Book {
  saved = contents else fail Unusable { message: "doesn't exist: \"turns start\" makes a new book" }
  json.decode_saved<Book>(saved) catch e {
    fail Unusable { message: "is damaged, or isn't a book: {e}" }
  }
}

pub fn create(path: Path) {
  io.save_new(path, encode(Book { register: Register {} })) catch io.Error { reason: :exists, .. } {
    fail Unusable { message: "already exists" }
  }
}

pub fn read(path: Path) -> Book {
  contents = io.read(path) catch io.Error { reason: :missing, .. } { return decode(none) }
  decode(contents)
}

// Saves the whole morning, or nothing if the sheet has a mistake. Other runs wait meanwhile.
pub fn save_morning(path: Path, written: Str) -> Morning {
  var held: Morning? = none
  io.update(path, contents => {
    var book = decode(contents)
    held = book.enter(written)
    encode(book)
  })

  held else panic("a successful update has called its closure")
}
