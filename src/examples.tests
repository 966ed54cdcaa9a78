import ./parser

test "a label says what the reader found" {
  layout = parser.parse(`record r { a: u8 in 1..2  b: u8 in 1..2 }`)
  wanted = cases.wanted(layout)
  expect label(layout, [1, 2], wanted)
    == Example { bytes: [1, 2], broken: none, cases: [:valid(:value(0, 1)), :valid(:value(1, 2))] }
  expect label(layout, [1, 3], wanted)
    == Example { bytes: [1, 3], broken: :of_field(1, :range), cases: [:faulty(:value(1, 3))] }
  expect label(layout, [0, 3], wanted) is none
}

type Few = Int where 0 <= it < 6

test "trimming agrees with removing one example at a time" (sets: List<List<Few>>) {
  all = sets.map(set => Example {
    bytes: [],
    broken: none,
    cases: set.map(id => Case.valid(:gap(id))),
  })

  var expected = copy all, at = 0
  while at < expected.size {
    example = expected.remove(at)
    if example.cases.all(case => expected.any(other => other.cases.has(case))) { continue }
    expected.insert(at, example)
    at += 1
  }

  expect trim(all) == expected
}
