// Designs for tests to draw. Each can be written out as text, and has a meaning that's worked out
// here without reading that text.

// The code has the first three of these.
pub table Name | constant: Str | value: Str {
  cool         | "Cool"        | "cool"
  heat         | "Heat"        | "heat"
  idle         | "Idle"        | "idle"
  fan          | "Fan"         | ""
  dry          | "Dry"         | ""
}

pub const code_modes: List<Name> = [:cool, :heat, :idle]

pub type Spelling = constant | alias | literal | unquoted
pub type Item = star | mode(Name, Spelling)
pub type Items = List<Item> where 1 <= it.size <= 3
pub type Rule = allow(Items, Items) | final(Items) | nothing

pub table Gap | text: Str {
  tight       | ""
  space       | " "
  wide        | " \t "
}

pub data Line { rule: Rule, gap: Gap = :space, has_comment: Bool = false, has_return: Bool = false }
pub type Lines = List<Line> where it.size <= 6

fn Item.text(self) -> Text {
  :mode(name, spelling) = self else return "*"
  if not code_modes.has(name) { return name.constant }
  match spelling {
    :constant => name.constant
    :alias => "Old{name.constant}"
    :literal => "\"{name.value}\""
    :unquoted => name.value
  }
}

fn list_text(items: [Item], gap: Str) -> Text { items.map(item => item.text()).join("{gap},{gap}") }

pub fn Line.text(self) -> Text {
  gap = @gap.text
  rule = match @rule {
    :allow(from, to) => "{list_text(from, gap)}{gap}->{gap}{list_text(to, gap)}"
    :final(items) => "final {list_text(items, gap)}"
    :nothing => ""
  }

  comment = if @has_comment { `# Heat -> Cool, "` } else { "" }
  "{gap}{rule}{gap}{comment}{if @has_return { "\r\n" } else { "\n" }}"
}

fn names_in(items: [Item]) -> List<Name> {
  items.flat_map(item => if item is :mode(name, _) { [name] } else { code_modes })
}

// Each list is in the design's own order.
pub data Meaning {
  allowed: List<(Name, Name)> = [],
  finals: List<Name> = [],
  absent: List<Name> = [],
}

pub fn meaning_of(lines: [Line]) -> Meaning {
  var meaning = Meaning {}, named = List<Name>()
  for line in lines {
    match line.rule {
      :allow(sources, targets) => {
        named += names_in(sources) + names_in(targets)
        has_star = sources.has(:star) or targets.has(:star)
        for from in names_in(sources) {
          for to in names_in(targets) {
            if not (has_star and from == to) { meaning.allowed.push_unique((from, to)) }
          }
        }
      }
      :final(items) => {
        named += names_in(items)
        meaning.finals += names_in(items)
      }
      :nothing => {}
    }
  }

  for name in named {
    if not code_modes.has(name) { meaning.absent.push_unique(name) }
  }

  meaning
}

// Each change has a line of its own in the code, whether or not it's made.
pub fn line_of(from: Name, to: Name) -> Int { 2 + 3 * Int(from) + Int(to) }

pub fn code_making(made: [(Name, Name)]) -> Text {
  var code = "package p; type M string; type T struct\{ mode M }\n"
  for from in code_modes {
    for to in code_modes {
      if made.has((from, to)) {
        code += "func (t *T) {from.constant}To{to.constant}() "
        code += "\{ if t.mode == {from.constant} \{ t.mode = {to.constant} } }"
      }

      code += "\n"
    }
  }

  for name in code_modes {
    code += "const {name.constant} M = \"{name.value}\"; const Old{name.constant} = {name.constant}\n"
  }

  code
}
