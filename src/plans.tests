import ./parser
import ./trials { plans_for }

const nested = `
  record big { a: u8[9] in 1..5 }
  record small { b: u8 in 3, 6..7 }
  record item { t: u8  c: choice t { 1: big  2: small } }
  record file { head: small  n: u8  items: item[n] }
  `

test "there's a plan for each place where a record is used" {
  plans = plans_for(parser.parse(nested), :faulty(:value(1, 2)), 99)
  expect plans.map(plan => plan.route) == [[4, 1], [6, 3, 1]]
}

test "the starting knobs lead to the field" {
  layout = parser.parse(nested)
  [plan] = plans_for(layout, :valid(:value(0, 5)), 99) else panic("there's one route")
  expect plan.starting_knobs(layout).map((knob, value) => (knob.field, value)) == [(5, 1), (2, 1)]
}

test "plain numbers reach their limits together, and the rest keep the file small" {
  layout = parser.parse(nested)
  expect plans_for(layout, :valid(:value(0, 1)), 99)[0].defaults == [1, 3, 2, 0, 0, 0, 0]
  expect plans_for(layout, :valid(:value(0, 5)), 99)[0].defaults == [5, 6, 2, 0, 0, 0, 0]
}

test "routes that multiply are only followed a few times" {
  var text: Text = `record r0 { a: u8 }`
  for i in 1..=60 { text.add(" record r{i} \{ a: r{i - 1} b: r{i - 1} }") }
  expect routes_to(parser.parse(text), 0).size == max_routes
}
