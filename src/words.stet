// Reads the words of one line of a sheet as numbers, weights, bodies and so on.
import ./loads { Body, Km, Permit, Tonnes, Weight }
import ./trucks { Number }

// `found` is none if the line ended too soon.
pub data Unexpected { wanted: Text, found: Text? }

pub fn Unexpected.message(self) -> Text {
  found = @found else return "expected {@wanted}, but the line ends"
  "expected {@wanted}, but found \"{found}\""
}

pub type Words { left: Deque<Text> }

pub fn Words.new(line: Str) -> Words {
  var left = Deque<Text>()
  for word in line.words() { left.push_back(word) }
  Words { left }
}

pub fn Words.is_empty(self) -> Bool { @left.is_empty() }

pub fn Words.is_next(self, expected: Str) -> Bool {
  @left.first() is some(word) and word.lower_ascii() == expected
}

// Takes the next word and parses it. Case never matters, so `parse` gets it in lower case.
pub fn Words.next<T: Owned>(edit self, wanted: Str, parse: fn(Str) -> T?) -> T {
  word = @left.pop_front() else fail Unexpected { wanted, found: none }
  parse(word.lower_ascii()) else fail Unexpected { wanted, found: word }
}

pub fn Words.expect_word(edit self, expected: Str, wanted: Str) {
  _ = @next(wanted, word => if word == expected { some(true) } else { none })
}

pub fn Words.end(self) {
  if @left.first() is some(word) {
    fail Unexpected { wanted: "the end of the line", found: word }
  }
}

// Takes all the words that are left, as they were written.
pub fn Words.rest(edit self) -> Text {
  text = @left.map(word => word).join(" ")
  @left = Deque()
  text
}

pub fn Words.number(edit self) -> Number {
  @next(
    "a truck's number, such as PB11AB1234",
    word => Number.of(word.upper_ascii().replace("-", "")),
  )
}

pub fn Words.load_name(edit self) -> Text {
  @next("a load's name, such as L1", word => word.upper_ascii())
}

const body_names = Body.all.map(body => body.name).join(", ")

pub fn Words.body(edit self) -> Body {
  @next("a body ({body_names})", word => Body.from_name(word))
}

pub fn Words.bodies(edit self) -> List<Body> {
  @next("a body ({body_names}), or several joined by /", word => {
    var bodies = List<Body>()
    for name in word.split('/') { bodies.push_unique(try Body.from_name(name)) }
    bodies
  })
}

pub fn Words.weight(edit self) -> Weight {
  @next(
    "tonnes, such as 16t or 7.5t",
    word => Weight.of(try Tonnes.read(try word.strip_suffix("t"))),
  )
}

pub fn Words.km(edit self) -> Km {
  @next("a distance, such as 310km", word => Km.of(try (try word.strip_suffix("km")).to_int()))
}

pub fn Words.permit(edit self) -> Permit {
  @next("a permit (state or national)", word => Permit.from_name(word))
}

pub fn Words.count(edit self) -> Size {
  @next("a whole number, 0 or more", word => Size.of(try word.to_int()))
}
