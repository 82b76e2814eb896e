// Refuses a comment that may hold a part of the model, since dropping that could give a wrong
// verdict.
import scan
import unicode

pub const comment_start = "--"

// Fails with a scan.ParseError, for the first such comment.
pub fn check_comments(text: Str) {
  claim if succeeds { not has_mistyped_arrow(text.bytes) }

  var done = 0
  while next_comment(text.bytes, done) is some((start, end)) {
    invariant every at in 0..done {
      not (is_comment_at(text.bytes, at) and is_long_arrow_at(text.bytes, at))
    }

    check_comment_start(text, start)
    check_comment_end(text, start)
    done = end
  }
}

// Returns where the first comment from `from` on begins, and where its line ends.
fn next_comment(text: [u8], from: Size) -> (Size, Size)? {
  claim if result is none {
    every at in from..text.size { not has_dashes_at(text, at) }
  }

  claim if result is some((start, end)) {
    from <= start <= end <= text.size
      and every at in from..end { at == start or not is_comment_at(text, at) }
  }

  prove every at in from..text.size {
    if has_dashes_at(text, at) { appears_at(text[from..], comment_start.bytes, at - from) }
  }

  start = from + try text[from..].find_bytes(comment_start)
  (start, start + text[start..].find_or_end('\n'))
}

fn check_comment_start(text: Str, start: Size) {
  claim fails == is_long_arrow_at(text.bytes, start)

  if text.bytes[start..].first_where(it => it != '-') == '>' {
    fail scan.new(text)
      .error_at(start, "an arrow is ->, and a comment can't begin like a longer one")
  }
}

// The scanner only ends a comment at LF. Editors disagree about the other line breaks, so what
// follows one may have been meant as part of the model.
fn check_comment_end(text: Str, start: Size) {
  var input = scan.new(text[start..])
  line_end = start + input.eat_chars_while(c => not is_line_break(c)).size
  if not unicode.trim(input.eat_until('\n')).is_empty() {
    message = "a comment has to end with LF or CR LF, not this kind of line break"
    fail scan.new(text).error_at(line_end, message)
  }
}

fn is_line_break(c: Char) -> Bool {
  c is '\n' | '\r' | '\u{b}' | '\u{c}' | '\u{85}' | '\u{2028}' | '\u{2029}'
}

// Whether one of the comments begins with nothing but dashes and then >.
pub spec fn has_mistyped_arrow(text: [u8]) -> Bool {
  any start in 0..text.size { is_comment_at(text, start) and is_long_arrow_at(text, start) }
}

// A comment begins at the first two dashes in a row on its line.
spec fn is_comment_at(text: [u8], start: Int) -> Bool {
  has_dashes_at(text, start) and every earlier in 0..start {
    if has_dashes_at(text, earlier) {
      any at in earlier..start { text[at] == '\n' }
    }
  }
}

spec fn has_dashes_at(text: [u8], at: Int) -> Bool {
  text.get(at) == '-' and text.get(at + 1) == '-'
}

spec fn is_long_arrow_at(text: [u8], start: Int) -> Bool {
  any tip in start..text.size {
    text[tip] == '>' and every at in start..tip { text.get(at) == '-' }
  }
}
