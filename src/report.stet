// Names a set's files, and puts its two lists into words.
import ./cases { Boundary, Case, Fault, Rule }
import ./layouts { FieldId, Layout }
import ./names { SetName }
import ./suites { Suite }

// File systems limit a name's length. The number in front keeps shortened names apart.
const max_title_bytes = 100

const nearest_note = "nearest found to a limit"

// Returns what the file is called in a set without a name.
pub fn file_name(layout: Layout, suite: Suite, index: Size) -> Text {
  title = suite.examples[index].broken.map(rule => "faulty-{rule.name_in(layout)}") else "valid"
  "{(index + 1).zero_pad("{suite.examples.size}".size)}-{title.first_bytes(max_title_bytes)}.bin"
}

pub fn expected_results(layout: Layout, suite: Suite, set: SetName?) -> Text {
  var text = "file\texpected\trule\ttests\n"
  for index, example in suite.examples {
    verdict = example.broken.map(rule => "reject\t{rule.name_in(layout)}") else "accept\t-"
    tests = example.cases.map(case => describe(layout, case)).join("; ")
    text.add("{names.in_set(set, file_name(layout, suite, index))}\t{verdict}\t{tests}\n")
  }

  text
}

pub fn uncovered(layout: Layout, suite: Suite) -> Text {
  var text = "kind\tuntested\treason\n"
  for rule in suite.uncovered {
    text.add("rule\t{rule.name_in(layout)}\t{rule_reason(layout, suite, rule)}\n")
  }

  for case in suite.missing {
    kind = if case is :valid(_) { "boundary" } else { "fault" }
    text.add("{kind}\t{describe(layout, case)}\t{case_reason(layout, suite, case)}\n")
  }

  text
}

pub fn summary(layout: Layout, suite: Suite) -> Text {
  valid = suite.examples.count(example => example.broken is none)
  rules = cases.rules(layout).size
  var text = "Files: {valid} valid, {suite.examples.size - valid} faulty\n"
  text.add("Rules tested: {rules - suite.uncovered.size} of {rules}\n")
  for rule in suite.uncovered { text.add("Uncovered: {rule.name_in(layout)}\n") }
  text + "Boundaries and faults without a file: {suite.missing.size}"
}

fn rule_reason(layout: Layout, suite: Suite, rule: Rule) -> Text {
  case = suite.missing.first_where(each => each is :faulty(fault) and fault.rule(layout) == rule)
    else return "it allows every value that the field can hold"
  case_reason(layout, suite, case)
}

// The search isn't exhaustive, so a reason says what happened, and not that a case is impossible.
fn case_reason(layout: Layout, suite: Suite, case: Case) -> Text {
  excuse =
    suite.excuses.get(case) else panic("a case is only missing if the search didn't reach it")
  reason: Text = match excuse.obstacle {
    :breaks(rule) => "the attempt broke {rule.name_in(layout)}"
    :overflows(id) => "the attempt overflowed {layout.name_of(id)}"
    :no_place => "no such file was found"
    :too_large => "the attempt was larger than --max-bytes"
  }

  excuse.nearest.map(nearest => "{reason}; the set has {describe(layout, nearest)}") else reason
}

fn describe(layout: Layout, case: Case) -> Text {
  match case {
    :valid(:value(id, value)) =>
      "{layout.name_of(id)} = {value} ({allowed_value_note(layout, id, value)})"
    :valid(:records(id, count)) => {
      note = if count == layout.number(id).allowed.highest() { "maximum" } else { nearest_note }
      "{layout.name_of(id)} = {count} ({note}, with records)"
    }
    :valid(:padding(id, size)) => "{Int(size).with_noun("byte", "bytes")} of {layout.name_of(id)}"
    :valid(:trailing) => "a byte follows the last field (allowed)"
    :valid(:ordinary) => "an ordinary file"
    :valid(:gap(id)) => "a gap before {layout.name_of(id)}"
    :valid(:shared(id)) => "{layout.name_of(id)} shares bytes with another part (allowed)"
    :faulty(fault) =>
      describe_fault(layout, fault, case.field().map(id => layout.name_of(id)) else "")
  }
}

fn describe_fault(layout: Layout, fault: Fault, name: Str) -> Text {
  match fault {
    :value(id, value) => "{name} = {value} ({forbidden_value_note(layout, id, value)})"
    :size(_, error) => "{name} is {error.abs()} too {if error < 0 { "small" } else { "large" }}"
    :checksum(_, :lowest_bit) => "the lowest bit of {name} is wrong"
    :checksum(_, :highest_bit) => "the highest bit of {name} is wrong"
    :checksum(_, :zero) => "{name} is left as 0"
    :checksum(_, :other) => "{name} is wrong"
    :magic(_, index) => "byte {index} of {name} is wrong"
    :padding(_) => "{name} isn't all zeros"
    :past_end(_) => "{name} starts past the end of the file"
    :far_past_end(_) => "{name} starts past the end of the file, at the highest offset"
    :misaligned(_, excess) => "{name} is misaligned by {excess}"
    :overlap(_) => "{name} overlaps another part of the file"
    :cut(_) => "the file ends before {name} is complete"
    :no_items(_) => "{name} has its highest count, but the file ends before its first item"
    :empty => "the file is empty"
    :trailing => "a byte follows the last field"
  }
}

fn allowed_value_note(layout: Layout, id: FieldId, value: i128) -> Text {
  number = layout.number(id)
  if number.role is :tag(choice) {
    record = layout.choice(choice).record_for(value)
    return "selects {record.map(each => layout.records[each].name) else "nothing"}"
  }

  if number.allowed.lowest() == number.allowed.highest() { return "only value" }
  if value == number.allowed.lowest() { return "minimum" }
  if value == number.allowed.highest() { return "maximum" }
  is_listed = number.allowed.spans.any(span => value == span.low or value == span.high)
  if is_listed { "listed" } else { nearest_note }
}

fn forbidden_value_note(layout: Layout, id: FieldId, value: i128) -> Str {
  number = layout.number(id)
  if number.role is :tag(_) { return "unknown tag" }
  if value < number.allowed.lowest() { return "below the minimum" }
  if value > number.allowed.highest() { "above the maximum" } else { "not listed" }
}
