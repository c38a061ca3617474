// Reads a design, whose lines look like these:
//
//   Idle -> Heating, Cooling   # a comment
//   * -> Off                   # from every other mode
//   final Fault                # is meant to have no way out
import ./machine { Change, Mode }
import ./reader { Constant }

// The modes that the code lacks are numbered after its own, in the order of `absent`.
pub data Design { allowed: Set<Change> = Set(), finals: Set<Mode> = Set(), absent: List<Text> = [] }

pub table Problem | message: Str {
  unclosed_quote  | "a quoted mode isn't closed"
  malformed       | "expected a line such as `Idle -> Heating, Cooling` or `final Fault`"
}

pub data InvalidLine { number: Size, problem: Problem }

type Token = name(Text) | star | arrow | comma

const blank = ascii_set(" \t")

// Returns the size of the Go string literal that `text` starts with.
fn quoted_size(text: Str) -> Size {
  var at = 1
  while text.get(at) is some(byte) {
    if byte == '"' { return at + 1 }
    at += if byte == '\\' { 2 } else { 1 }
  }

  fail Problem.unclosed_quote
}

fn word_size(text: Str) -> Size {
  for at, byte in text.bytes {
    if byte is ' ' | '\t' | ',' | '#' or text.bytes[at..].starts_with("->") { return at }
  }

  text.size
}

fn tokens_of(line: Str) -> List<Token> {
  var tokens = List<Token>(), rest = line.trim_chars(blank)
  while not rest.is_empty() and rest[0] != '#' {
    size = match rest[0] {
      '"' => quoted_size(rest)
      ',' => 1
      else => if rest.starts_with("->") { 2 } else { word_size(rest) }
    }

    tokens.push(match rest[..size] {
      "->" => :arrow
      "," => :comma
      "*" => :star
      else => :name(rest[..size])
    })

    rest = rest[size..].trim_chars(blank)
  }

  tokens
}

// A mode goes by any of its constants or its literal. Failing those, a string needs no quotes.
fn Design.mode_named(edit self, name: Str, modes: [Constant]) -> Mode {
  for spelling in [copy name, "\"{name}\""] {
    if modes.find_where(mode => mode.names.has(spelling)) is some(found) { return found }
  }

  @absent.push_unique(name)
  modes.size + (@absent.find(name) else panic("it was just added"))
}

// Reads one or more modes with commas between them.
fn Design.read_list(edit self, tokens: [Token], modes: [Constant]) -> List<Mode> {
  var listed = List<Mode>()
  for item in tokens.split_where(token => token is :comma) {
    match item {
      [:star] => for mode in 0..modes.size { listed.push(mode) }
      [:name(name)] => listed.push(@mode_named(name, modes))
      else => fail Problem.malformed
    }
  }

  if tokens.is_empty() { fail Problem.malformed }
  listed
}

fn Design.read_line(edit self, tokens: [Token], modes: [Constant]) {
  if tokens.find(:arrow) is some(arrow) {
    sources = @read_list(tokens[..arrow], modes)
    targets = @read_list(tokens[arrow + 1..], modes)
    for from in sources {
      for to in targets {
        if from != to or not tokens.has(:star) { @allowed.add(Change { from, to }) }
      }
    }
  } else if tokens is [:name("final"), ..] {
    finals = @read_list(tokens[1..], modes)
    @finals.extend(finals)
  } else if not tokens.is_empty() {
    fail Problem.malformed
  }
}

pub fn parse(text: Str, modes: [Constant]) -> Design {
  var design = Design {}
  for index, line in text.trim_prefix("\u{feff}").lines() {
    design.read_line(tokens_of(line), modes) catch problem {
      fail InvalidLine { number: index + 1, problem }
    }
  }

  design
}
