// Why a run exits with 2. A refusal is worded where its fault is found, which is before any file
// has been changed. main.stet adds the name of the file at fault, and prints it.

pub type Refusal =
  | site(Mistake)
  | reads(Mistake)
  | state(Mistake)
  | usage(LogLine)  // is printed with a pointer to --help
  | other(Text)     // is printed as it is

// What's wrong with a file. The line is none if no one line is at fault.
pub data Mistake { line: Int?, message: Text }

pub fn Mistake.text_in(self, file: Str) -> Text {
  line = if @line is some(number) { ":{number}" } else { "" }
  "{file}{line}: {@message}"
}

pub fn of_site(message: Str, line: Int? = none) -> Refusal { :site(Mistake { line, message }) }

// What was saved can't have come from this program.
pub const damaged =
  Refusal.state(Mistake { line: none, message: "this is damaged, or isn't a state" })
