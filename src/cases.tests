import ./parser

fn rule_names(text: Str) -> Text {
  layout = parser.parse(text)
  rules(layout).map(rule => rule.name_in(layout)).join(" ")
}

test "each clause is a rule" {
  expect rule_names(`record r { m: "M" t: u8 c: choice t { 1: nothing } p: align 4 }`)
    == "r.m.magic r.t.tag r.p.padding complete no_trailing"
  expect rule_names(`record r { s: u8 in 1..9 size of d  o: u8  d: u8 at o align 2 }`)
    == "r.s.range r.s.size r.d.in_bounds r.d.aligned r.d.separate complete no_trailing"
}

test "what's allowed has neither a rule nor a fault" {
  text = `allow overlap allow trailing record r { o: u8 d: u8 at o }`
  expect rule_names(text) == "r.d.in_bounds complete"
  expect not wanted(parser.parse(text)).any(case => case is :faulty(:overlap(_) | :trailing))
}

test "a rule that no file can break is still a rule" {
  expect rule_names(`record r { a: u8 in 0..255 }`) == "r.a.range complete no_trailing"
}

test "each limit is wanted, and so is each forbidden value next to one" {
  all = wanted(parser.parse(`record r { a: i8 in -128..-2, 0, 1, 5..9 }`))
  expect all.filter_map(case => if case is :valid(:value(_, value)) { some(value) } else { none })
    == [-128, -2, 0, 1, 5, 9]
  expect all.filter_map(case => if case is :faulty(:value(_, value)) { some(value) } else { none })
    == [-1, 2, 4, 10]
}

const pack: Str = embed "../examples/pack.layout"

test "the example's faults and rules correspond" {
  layout = parser.parse(pack)
  var broken = Set<Rule>()
  for case in wanted(layout) {
    if case is :faulty(fault) { broken.add(fault.rule(layout)) }
  }

  expect broken == Set.of(rules(layout))
}
