import random
import ./parser { parsed }

// Every line break that Unicode has, and the one that converting a file to CR LF twice leaves.
const line_breaks: List<Text> = [
  "\n",
  "\r\n",
  "\r\r\n",
  "\r",
  "\u{b}",
  "\u{c}",
  "\u{85}",
  "\u{2028}",
  "\u{2029}",
]

test "the line after a comment is never dropped" {
  comment = each("--", "-- usual", "-- für später -- [] c -> P\t", "\n-- one\r\n-- two")
  line_break = each(line_breaks)
  outcome = parsed("P = a -> P {comment}{line_break}[] b -> P{each("", "\n", " -- last\r")}")
  if line_break.ends_with("\n") {
    expect outcome == "((a -> P) [] (b -> P))"
  } else {
    expect outcome.ends_with("a comment has to end with LF or CR LF, not this kind of line break")
  }
}

test "a comment can hold any other character" (char: Char) {
  if line_breaks.has("{char}") { return }
  expect parsed("P = a -> P -- {char} [] c -> P\n[] b -> P") == "((a -> P) [] (b -> P))"
}

// Returns the first mistake in the comments of some lines, as README.md describes them.
fn comment_mistake(lines: [Text]) -> Text? {
  for at, line in lines {
    (code, some(comment)) = line.cut_text("--") else continue
    if comment.replace("-", "").starts_with(">") {
      return "{at + 2}:{code.size + 1}: an arrow is ->, and a comment can't begin like a longer one"
    }

    if comment.cut('\r') is (front, some(rest)) and not rest.is_blank() {
      column = code.size + front.size + 3
      return "{at + 2}:{column}: a comment has to end with LF or CR LF, not this kind of line break"
    }
  }

  none
}

test "the earliest mistake in a comment is reported, and no other comment is blamed" {
  var rng = random.new(1), counts = Map<Text, Int>()
  pieces = ["-", "--", "--", ">", ">", " ", "a", "\r"]
  for _ in 0..5000 {
    lines = List.filled_by(3, _ => {
      List.filled_by(rng.below(7), _ => pieces[rng.below(pieces.size)]).join("")
    })

    outcome = parsed(lines.join("\n"))
    expected = comment_mistake(lines)
    if expected is some(mistake) {
      expect outcome == mistake
    } else {
      expect not outcome.contains("comment")
    }

    counts.increment((expected else "").cut(' ').1 else "")
  }

  expect counts.size == 3 and counts.all((_, count) => count >= 200)
}
