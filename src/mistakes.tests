// Helpers that return a file's mistake, if it has one, as "line:column: message".
import scan
import ./events { Alphabet }
import ./ignored { Ignored }
import ./model { Model }
import ./protocol { Protocol }

pub fn located(error: scan.ParseError) -> Text { "{error.line}:{error.column}: {error.message}" }

// The text is line 2 of a model, after the events a and b.
pub fn mistake(text: Str) -> Text? {
  var alphabet = Alphabet()
  _ = Model.read("event a, b\n{text}", edit alphabet) catch e { return located(e) }
  none
}

pub fn design_mistake(protocol: Protocol, text: Str, ignored: Ignored = Ignored([])) -> Text? {
  _ = protocol.check(text, ignored) catch e { return located(e) }
  none
}

// A spin has no place in the file, so it doesn't count.
pub fn reference_mistake(text: Str) -> Text? {
  _ = Protocol.read(text) catch e {
    if e is scan.ParseError(error) { return located(error) }
  }

  none
}
