// One line of a site file, such as `volume orders extents=500 tier=slow  # a comment`. The measured
// reads have lines of another form, but use `Word` too, so that both files are refused alike.
import time { Date }
import ./refusal { Mistake }

// A word of a line, with what's needed to complain about it.
pub data Word { line: Int, name: Text, text: Text }

pub type Statement {
  pub readonly line: Int,
  pub readonly keyword: Text,
  pub readonly value: Word,
  unread: Map<Text, Text>,
}

// Returns none for a line that's blank or only a comment.
pub fn parse(line: Int, text: Str) -> Statement? {
  claim if succeeds and result is some(found) { found.line == line }

  words = text.cut('#').0.words().list()
  keyword = try words.first()
  value = words.get(1) else fail Mistake { line, message: "{keyword} needs a value" }
  if value.has('=') {
    fail Mistake { line, message: "{keyword} needs a value before {value}" }
  }

  var unread = Map<Text, Text>()
  for word in words[2..] {
    (name, some(setting)) = word.cut('=')
      else fail Mistake { line, message: "expected NAME=VALUE, but found {word}" }

    if unread.has(name) { fail Mistake { line, message: "{name} is given twice" } }
    unread[name] = setting
  }

  Statement { line, keyword, value: Word { line, name: keyword, text: value }, unread }
}

// The text of an option that hasn't been read yet.
pub spec fn Statement.option(self, name: Str) -> Text? { @unread.get(name) }

pub fn Statement.mistake(self, message: Str) -> Mistake { Mistake { line: @line, message } }

pub fn Statement.optional(edit self, name: Str) -> Word? {
  Word { line: @line, name, text: try @unread.swap_remove(name) }
}

pub fn Statement.required(edit self, name: Str) -> Word {
  @optional(name) else fail @mistake("{@keyword} needs {name}=")
}

// A misspelled option is refused, since ignoring it would quietly simulate a different site.
pub fn Statement.finish(self) {
  if @unread.keys().first() is some(name) { fail @mistake("{@keyword} has no option {name}") }
}

pub fn Word.should_be(self, expected: Str) -> Mistake {
  Mistake { line: @line, message: "{@name} should be {expected}, not {@text}" }
}

pub fn Word.whole_number(self, low: Int, high: Int) -> Int {
  if @text.to_int() is some(n) and low <= n <= high { return n }
  fail @should_be("a whole number from {low} to {high}")
}

pub fn Word.amount(self) -> F64 {
  if @text.to_float() is some(amount) and amount >= 0.0 { return amount }
  fail @should_be("a number that isn't negative")
}

pub fn Word.date(self) -> Date {
  Date.parse(@text) else fail @should_be("a date like 2027-01-31")
}
