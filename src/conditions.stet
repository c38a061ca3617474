// Takes the text of a guard apart. It's a Go expression, spaced as goflow/guards.go prints it.

const joint = " && "

// Returns the position just after the string or rune that opens at `start`.
fn end_of_literal(text: [u8], start: Size) -> Size {
  quote = text[start]
  var at = start + 1
  while text[at] != quote {
    at += if text[at] == '\\' and quote != '`' { 2 } else { 1 }
  }

  at + 1
}

// Returns the conditions that the guard joins by &&. What's in brackets or quotes stays whole.
pub fn parts_of(guard: Str) -> List<Text> {
  var parts = List<Text>(), start = 0, at = 0, depth = 0
  while at < guard.size {
    if guard[at] is '"' | '\'' | '`' {
      at = end_of_literal(guard, at)
      continue
    }

    if guard[at] is '(' | '[' | '{' { depth += 1 }
    if guard[at] is ')' | ']' | '}' { depth -= 1 }
    if depth == 0 and guard[at] == ' ' {
      // In `ch <- a && b`, the && only makes the value that's sent.
      if guard[at..].starts_with(" <- ") { return [guard] }
      if guard[at..].starts_with(joint) {
        parts.push(guard[start..at])
        start = at + joint.size
      }
    }

    at += 1
  }

  parts.push(guard[start..])
  parts
}
