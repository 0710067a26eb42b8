// The file in which the book is kept.
import io
import json
import time
import ./book { Book, SheetKind }
import ./calls { Call, Register }
import ./saved_day { Undo }

// Why the book can't be used, as a message that follows its name.
pub data Unusable { message: Text }

pub fn encode(book: Book) -> List<u8> { (json.pretty(json.encode(book)) + "\n").into_bytes() }

// A missing book isn't taken for an empty one, since a mistyped name would then start a second
// line.
pub fn decode(contents: [u8]?) -> Book {
  saved = contents else fail Unusable { message: "doesn't exist: \"turns start\" makes a new book" }
  json.decode_saved<Book>(saved) catch e {
    fail Unusable { message: "is damaged, or isn't a book: {e}" }
  }
}

pub fn create(path: Path) {
  io.save_new(path, encode(Book { register: Register {} })) catch io.Error { reason: :exists, .. } {
    fail Unusable { message: "already exists" }
  }
}

pub fn read(path: Path) -> Book {
  contents = io.read(path) catch io.Error { reason: :missing, .. } { return decode(none) }
  decode(contents)
}

// Saves the whole call, or nothing if the sheet has a mistake. Other runs wait meanwhile.
pub fn save_call(path: Path, kind: SheetKind, written: Str) -> Call {
  var held: Call? = none
  io.update(path, contents => {
    var book = decode(contents)
    held = book.enter(kind, written)
    encode(book)
  })

  held else panic("a successful update has called its closure")
}

pub fn undo_call(path: Path, date: time.Date, number: Int) -> Undo {
  var undo: Undo? = none
  io.update(path, contents => {
    var book = decode(contents)
    undo = book.undo(date, number)
    encode(book)
  })

  undo else panic("a successful update has called its closure")
}
