// Labeled files, and how a set of them is trimmed.
import ./cases { Case, Rule }
import ./layouts { Layout }
import ./reader

// A valid file has no broken rule.
pub data Example {
  bytes: List<u8>,
  broken: Rule?,
  cases: List<Case>,
  is_last_resort: Bool = false,  // It has spare bytes, or is faulty and has shared ones.
}

// Whether the reference reader agrees with all that the label says.
pub spec fn is_truthful(layout: Layout, example: Example) -> Bool {
  findings = reader.inspect(layout, example.bytes)
  example.is_last_resort == findings.is_last_resort()
    and if example.broken is some(rule) {
      findings.faults.size == 1
        and findings.faults[0].rule(layout) == rule
        and every case in example.cases { case == :faulty(findings.faults[0]) }
    } else {
      findings.faults.size == 0 and every case in example.cases {
        case is :valid(boundary) and findings.boundaries.has(boundary)
      }
    }
}

// Labels a file by what the reader finds in it, whatever it was meant to be. A file with several
// faults gets no label.
pub fn label(layout: Layout, bytes: [u8], wanted: [Case]) -> Example? {
  claim (result is none) == (reader.inspect(layout, bytes).faults.size > 1)
  claim if result is some(example) { example.bytes == bytes and is_truthful(layout, example) }
  claim if result is some(example) {
    every case in example.cases { wanted.has(case) }
  }

  claim every case in wanted {
    if reader.inspect(layout, bytes).shows(case) {
      result is some(example) and example.cases.has(case)
    }
  }

  findings = reader.inspect(layout, bytes)
  if findings.faults.size > 1 { return none }
  broken = findings.faults.first().map(fault => fault.rule(layout))
  Example {
    bytes,
    broken,
    cases: wanted.filter(case => findings.shows(case)),
    is_last_resort: findings.is_last_resort(),
  }
}

pub spec fn covers(examples: [Example], case: Case) -> Bool {
  any example in examples { example.cases.has(case) }
}

// Drops each example whose cases are all in others that stay.
pub fn trim(examples: [Example]) -> List<Example> {
  // No case loses its only example, and no example is made up or changed.
  claim every example in examples {
    every case in example.cases { covers(result, case) }
  }

  claim every example in result { examples.has(example) }

  // Nothing more could go.
  claim every i in 0..result.size { is_needed(result, i) }

  last = last_examples(examples)
  var kept = List<Example>(), covered = Set<Case>()
  for at, example in examples {
    invariant every case in covered { covers(kept, case) }
    invariant every each in kept {
      examples.has(each) and every case in each.cases { covered.has(case) }
    }

    invariant every case, position in last { position >= at or covered.has(case) }
    invariant every i in 0..kept.size {
      any case in kept[i].cases {
        last.get(case) is some(position) and position < at and is_only_in(kept, i, case)
      }
    }

    if example.cases.any(case => last.get(case) == at and not covered.has(case)) {
      covered.extend(example.cases)
      kept.push(example)
    }
  }

  kept
}

pub spec fn is_needed(examples: [Example], i: Int) -> Bool {
  0 <= i < examples.size and any case in examples[i].cases { is_only_in(examples, i, case) }
}

spec fn is_only_in(examples: [Example], i: Int, case: Case) -> Bool {
  every other in 0..examples.size { other == i or not examples[other].cases.has(case) }
}

// Returns the position of each case's last example.
fn last_examples(examples: [Example]) -> Map<Case, Size> {
  claim every case, at in result { at < examples.size and examples[at].cases.has(case) }
  claim every at, example in examples {
    every case in example.cases { result.get(case) is some(position) and position >= at }
  }

  var last = Map<Case, Size>()
  for at, example in examples {
    for case in example.cases { last[case] = at }
  }

  last
}
