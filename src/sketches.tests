// Random layouts for tests. They have types of their own, so that model.tests can judge a file
// without any of the program's code, not even its parser. Records are named r0, r1 and so on, with
// fields f0, f1 and so on.
import random { Rng }

pub data Sketch { records: List<List<Part>>, allows_overlap: Bool, allows_trailing: Bool }
pub data Part { kind: Kind, repeat: Repeat = :once, at: At? = none }

pub type Kind =
  | integer(Integer)
  | bytes
  | magic(Text)
  | align(Int)
  | record(Int)
  | choice(Int, List<Int?>)

pub type Repeat = once | times(Int) | by_field(Int)
pub data At { offset: Int, is_relative: Bool, align: Int }
pub type SizeOf = file | field(Int) | run(Int, Int)

pub data Integer {
  width: Int,
  is_signed: Bool = false,
  is_big: Bool,
  ranges: List<(Int, Int)> = [],
  size_of: SizeOf? = none,
}

pub fn random_sketch(edit rng: Rng) -> Sketch {
  records = List.filled_by(1 + rng.below(3), index => random_record(edit rng, index))
  Sketch { records, allows_overlap: rng.below(5) == 0, allows_trailing: rng.below(5) == 0 }
}

fn random_record(edit rng: Rng, index: Int) -> List<Part> {
  var parts = List<Part>()
  count = 1 + rng.below(3)
  holder = rng.below(count)  // Each record has to use the one before it.
  for i in 0..count {
    if rng.below(3) == 0 {
      parts.push(Part {
        kind: :integer(Integer { ..random_integer(edit rng, 200), size_of: :file }),
      })
    }

    add_content(edit rng, edit parts, if i == holder and index > 0 { index - 1 } else { none })
    if rng.below(4) == 0 { parts.push(Part { kind: :align(1 + rng.below(4)) }) }
  }

  size = parts.size
  for edit part in parts {
    if edit part.kind is :integer(integer) and integer.size_of is not none {
      first = rng.below(size)
      choices = [SizeOf.file, :field(first), :run(first, first + rng.below(size - first))]
      integer.size_of = choices[rng.below(3)]
    }
  }

  parts
}

// Adds a field, after the tag, the count and the offset that it needs.
fn add_content(edit rng: Rng, edit parts: List<Part>, inner: Int?) {
  var part = Part { kind: :bytes }
  if inner is some(record) and rng.below(2) == 0 {
    part.kind = :record(record)
  } else if inner is some(record) {
    part.kind = :choice(parts.size, [record, none, rng.below(record + 1)])
    parts.push(Part { kind: :integer(Integer { ..random_integer(edit rng, 1), ranges: [] }) })
  } else if rng.below(2) == 0 {
    part.kind = :integer(Integer { ..random_integer(edit rng, 99), is_signed: rng.below(2) == 0 })
  } else if rng.below(2) == 0 {
    part.kind = :magic("XYZ"[..1 + rng.below(3)])
  }

  if rng.below(6) == 0 {
    part.repeat = :times(1 + rng.below(3))
  } else if part.kind is :bytes or rng.below(3) == 0 {
    part.repeat = :by_field(parts.size)
    parts.push(Part { kind: :integer(random_integer(edit rng, 6)) })
  }

  if rng.below(3) == 0 {
    part.at = At { offset: parts.size, is_relative: rng.below(3) == 0, align: 1 + rng.below(4) }
    parts.push(Part { kind: :integer(random_integer(edit rng, 200)) })
  }

  parts.push(part)
}

fn random_integer(edit rng: Rng, spread: Int) -> Integer {
  low = rng.below(3)
  high = low + rng.below(spread)
  ranges = [(low, high), (high + 3, high + 3)]
  Integer {
    width: [1, 1, 2, 3, 8][rng.below(5)],
    is_big: rng.below(2) == 0,
    ranges: ranges[..rng.below(3)],
  }
}

pub fn Sketch.source(self) -> Text {
  var text = ""
  if @allows_overlap { text.add("allow overlap\n") }
  if @allows_trailing { text.add("allow trailing\n") }
  for r, parts in @records {
    text.add("record r{r} \{\n")
    for f, part in parts { text.add("  f{f}: {part.source()}\n") }
    text.add("}\n")
  }

  text
}

fn Part.source(self) -> Text {
  var text: Text = match @kind {
    :integer(integer) => {
      (sign, order) =
        (if integer.is_signed { "i" } else { "u" }, if integer.is_big { "be" } else { "le" })
      "{sign}{8 * integer.width}{order}"
    }
    :bytes => "bytes"
    :magic(magic) => "\"{magic}\""
    :align(align) => "align {align}"
    :record(record) => "r{record}"
    :choice(tag, records) => {
      names = records.map(record => record.map(r => "r{r}") else "nothing")
      "choice f{tag} \{ {List.filled_by(names.size, i => "{i}: {names[i]}").join(" ")} }"
    }
  }

  if @repeat is :times(count) { text.add("[{count}]") }
  if @repeat is :by_field(count) { text.add("[f{count}]") }
  if @kind is :integer(integer) {
    for i, (low, high) in integer.ranges {
      text.add("{if i == 0 { " in" } else { "," }} {low}..{high}")
    }

    text.add(match integer.size_of {
      none => ""
      some(:file) => " size of this file"
      some(:field(field)) => " size of f{field}"
      some(:run(first, last)) => " size of f{first}..f{last}"
    })
  }

  at = @at else return text
  "{text} at f{at.offset} from this {if at.is_relative { "record" } else { "file" }} align {at.align}"
}
