// Splits a plan's files into lines of words, and reads those words from left to right.
import ./units { Quantity }

pub data Source { name: Text, text: Text }

// What's wrong with a plan, beginning with the file and line if it's in one place.
pub data Problem { message: Text }

// Each name's position among the things of its kind.
pub type Names = Map<Text, Size>

pub type Statement { place: Text, words: List<Text>, next: Size = 0 }

// An editor may show any of these as the end of a line, so each has to end a comment. CR LF comes
// before CR so that it counts once.
const line_endings: List<Text> = ["\r\n", "\r", "\u{b}", "\u{c}", "\u{85}", "\u{2028}", "\u{2029}"]

// Pasted text brings these with it, and nobody can see that they make two names differ.
const unseen_marks: List<Text> = [
  "\u{61c}",
  "\u{200b}",
  "\u{200e}",
  "\u{200f}",
  "\u{2060}",
  "\u{feff}",
]

pub fn without_unseen_marks(typed: Str) -> Text {
  var text: Text = typed
  for mark in unseen_marks { text = text.replace(mark, "") }
  text
}

// Returns the lines that have any words. A # starts a comment.
fn split(source: Source) -> List<Statement> {
  var text = without_unseen_marks(source.text)
  for ending in line_endings { text = text.replace(ending, "\n") }

  var statements = List<Statement>()
  for index, line in text.lines() {
    words: List<Text> = line.cut('#').0.words().map(word => Text(word))
    if words.size > 0 {
      statements.push(Statement { place: "{source.name}:{index + 1}", words })
    }
  }

  statements
}

pub type Kind = bath | rinse | load | recipe | rack | limit | flows
pub const any_kind = "bath, rinse, load, recipe, rack, limit or flows"

// A line that begins with a Kind, which has been taken from it, and the lines below that.
pub data Section { kind: Kind, head: Statement, details: List<Statement> = [] }

pub fn sections(sources: [Source]) -> List<Section> {
  var found = List<Section>()
  for source in sources {
    first_of_file = found.size
    for statement in split(source) {
      if Kind.from_name(statement.words[0]) is some(kind) {
        found.push(Section { kind, head: Statement { ..statement, next: 1 } })
      } else if found.size > first_of_file {
        found[found.size - 1].details.push(statement)
      } else {
        fail statement.expected(any_kind)
      }
    }
  }

  found
}

// Numbers the sections by their names, which have to differ.
pub fn names_of(named: [Section]) -> Names {
  var names = Names()
  for at, section in named {
    var head = copy section.head
    name = head.word("a name")
    if names.get(name) is some(first) {
      fail head.problem("the name {name} is already used at {named[first].head.place}")
    }

    names[name] = at
  }

  names
}

pub fn Statement.problem(self, message: Str) -> Problem {
  Problem { message: "{@place}: {message}" }
}

pub fn Statement.peek(self) -> Str? { try @words.get(@next) }

pub fn Statement.words_left(self) -> Int { @words.size - @next }

pub fn Statement.expected(self, what: Str) -> Problem {
  found = @peek() else "the end of the line"
  @problem("expected {what}, but found {found}")
}

// Takes the next word, whatever it is. `what` names it in the message if there's none.
pub fn Statement.word(edit self, what: Str) -> Text {
  word: Text = @peek() else fail @expected(what)
  @next += 1
  word
}

// Takes the next word only if it's this one.
pub fn Statement.accept(edit self, keyword: Str) -> Bool {
  if @peek() != keyword { return false }
  @next += 1
  true
}

pub fn Statement.keyword(edit self, keyword: Str) {
  if not @accept(keyword) { fail @expected("`{keyword}`") }
}

// Takes a name, and returns its position among the names of its kind.
pub fn Statement.known_name(edit self, kind: Str, names: Names) -> Size {
  name = @word("the name of a {kind}")
  names.get(name) else fail @problem("there's no {kind} called {name}")
}

// Takes a number and its unit.
pub fn Statement.measurement(edit self, quantity: Quantity) -> Int {
  number = @word("a {quantity.name}")
  value = @measured(quantity, number, @peek() else "")
  @next += 1
  value
}

// Takes the rest of the line, which is one or more numbers and then the unit of them all.
pub fn Statement.measurements(edit self, quantity: Quantity) -> List<Int> {
  if @words_left() <= 2 { return [@measurement(quantity)] }
  last = @words.size - 1
  values = @words[@next..last].map(number => @measured(quantity, number, @words[last]))
  @next = @words.size
  values
}

fn Statement.measured(self, quantity: Quantity, number: Str, symbol: Str) -> Int {
  quantity.read(number, symbol) catch e { fail @problem(e.message) }
}

pub fn Statement.clock(edit self) -> Size {
  seconds = units.read_clock(@peek() else "") else fail @expected("a time from 00:00 to 47:59")
  @next += 1
  seconds
}

pub fn Statement.end(self) {
  if @peek() is not none { fail @expected("the end of the line") }
}
