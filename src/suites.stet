// Makes the whole set of files for a layout. The search only proposes files. Their labels, and the
// lists of what's missing, are worked out from their bytes.
import ./builder { Obstacle }
import ./cases { Boundary, Case, Rule }
import ./examples { Example, covers, is_truthful }
import ./layouts { Layout }
import ./plans { MaxBytes }
import ./reader
import ./search

pub data Suite {
  examples: List<Example>,
  uncovered: List<Rule>,
  missing: List<Case>,
  excuses: Map<Case, Excuse>,  // for each case that the search didn't reach
}

pub data Excuse { obstacle: Obstacle, nearest: Case? }

spec fn is_tested(kept: [Example], rule: Rule) -> Bool {
  any example in kept { example.broken == rule }
}

// Every label is true, and a rule or a case is listed just when it has no file.
spec fn is_honest(layout: Layout, suite: Suite) -> Bool {
  (every example in suite.examples { is_truthful(layout, example) })
    and (every rule in cases.rules(layout) {
      suite.uncovered.has(rule) == not is_tested(suite.examples, rule)
    })
    and (every rule in suite.uncovered { cases.rules(layout).has(rule) })
    and (every case in suite.missing { cases.wanted(layout).has(case) })
    and every case in cases.wanted(layout) {
      suite.missing.has(case) == not covers(suite.examples, case)
    }
}

// Each file has a case that the reader finds in no other. This goes by the other files' bytes, so
// leaving a case out of their labels wouldn't satisfy it.
spec fn is_trimmed(layout: Layout, kept: [Example]) -> Bool {
  every i in 0..kept.size {
    any case in kept[i].cases {
      every other in 0..kept.size {
        other == i or not reader.inspect(layout, kept[other].bytes).shows(case)
      }
    }
  }
}

// A case is only missing if none of the search's files had it, trimmed or not.
spec fn loses_no_case(layout: Layout, suite: Suite, max_bytes: MaxBytes) -> Bool {
  every file in propose(layout, cases.wanted(layout), max_bytes).files {
    every case in cases.wanted(layout) {
      if reader.inspect(layout, file).shows(case) { covers(suite.examples, case) }
    }
  }
}

// The nearest file that the search gave for a missing case is in the set. If that's the case
// itself, it isn't missing, so a set can't just leave its files out and list everything.
spec fn keeps_nearest(layout: Layout, suite: Suite, max_bytes: MaxBytes) -> Bool {
  every case in cases.wanted(layout) {
    if suite.missing.has(case) and search.find(layout, case, max_bytes).nearest is some(found) {
      covers(suite.examples, found.shown)
    }
  }
}

// Each missing case has a reason, and a case that the reason says the set has is really there.
spec fn explains_missing(suite: Suite) -> Bool {
  every case in suite.missing {
    suite.excuses.get(case) is some(excuse)
      and if excuse.nearest is some(nearest) { covers(suite.examples, nearest) }
  }
}

// All that has to hold of a set before it's saved.
pub spec fn is_finished(layout: Layout, suite: Suite, max_bytes: MaxBytes) -> Bool {
  is_honest(layout, suite)
    and is_trimmed(layout, suite.examples)
    and loses_no_case(layout, suite, max_bytes)
    and keeps_nearest(layout, suite, max_bytes)
    and explains_missing(suite)
    and every example in suite.examples { example.bytes.size <= max_bytes }
}

pub fn generate(layout: Layout, max_bytes: MaxBytes) -> Suite {
  claim is_finished(layout, result, max_bytes)

  wanted = cases.wanted(layout)
  proposal = propose(layout, wanted, max_bytes)
  kept = select(layout, proposal.files, proposal.targets.keys())
  prove every case: Case {
    if offers(layout, proposal, case) { covers(kept, case) }
  }

  uncovered = untested_rules(cases.rules(layout), kept)
  Suite {
    examples: kept,
    uncovered,
    missing: missing_cases(wanted, kept),
    excuses: proposal.excuses,
  }
}

fn untested_rules(rules: [Rule], kept: [Example]) -> List<Rule> {
  claim every rule in rules { result.has(rule) == not is_tested(kept, rule) }
  claim every rule in result { rules.has(rule) }

  broken = Set.of(kept.map(example => example.broken))
  rules.filter(rule => not broken.has(rule))
}

fn missing_cases(wanted: [Case], kept: [Example]) -> List<Case> {
  claim every case in wanted { result.has(case) == not covers(kept, case) }
  claim every case in result { wanted.has(case) }

  var covered = Set<Case>()
  for example in kept { covered.extend(example.cases) }
  wanted.filter(case => not covered.has(case))
}

fn select(layout: Layout, files: [List<u8>], wanted: [Case]) -> List<Example> {
  claim every example in result { is_truthful(layout, example) and files.has(example.bytes) }
  claim is_trimmed(layout, result)

  // What any of the files shows, one that's kept shows too.
  claim every file in files {
    every case in wanted {
      if reader.inspect(layout, file).shows(case) { covers(result, case) }
    }
  }

  examples.trim(files.filter_map(file => examples.label(layout, file, wanted)))
}

type Proposal {
  files: List<List<u8>> = [],
  targets: Set<Case> = Set(),  // the wanted cases, and the nearest to each that's out of reach
  excuses: Map<Case, Excuse> = Map(),
}

spec fn offers(layout: Layout, proposal: Proposal, case: Case) -> Bool {
  proposal.targets.has(case)
    and any file in proposal.files { reader.inspect(layout, file).shows(case) }
}

// There's a file for the case, or else for the nearest to it that the search finds.
spec fn is_served(layout: Layout, proposal: Proposal, case: Case, max_bytes: MaxBytes) -> Bool {
  offers(layout, proposal, case)
    or if search.find(layout, case, max_bytes).nearest is some(found) {
      offers(layout, proposal, found.shown)
    }
}

spec fn has_true_excuses(layout: Layout, proposal: Proposal) -> Bool {
  every _, excuse in proposal.excuses {
    if excuse.nearest is some(nearest) { offers(layout, proposal, nearest) }
  }
}

fn propose(layout: Layout, wanted: [Case], max_bytes: MaxBytes) -> Proposal {
  claim every case in wanted { is_served(layout, result, case, max_bytes) }
  claim every case in wanted { result.targets.has(case) }
  claim every case in wanted { offers(layout, result, case) or result.excuses.has(case) }
  claim has_true_excuses(layout, result)
  claim every file in result.files { file.size <= max_bytes }

  var proposal = Proposal {}, seen = Set<Boundary>()
  for at, case in wanted {
    invariant every each in wanted[..at] { is_served(layout, proposal, each, max_bytes) }
    invariant every each in wanted[..at] {
      offers(layout, proposal, each) or proposal.excuses.has(each)
    }

    invariant has_true_excuses(layout, proposal)
    invariant every boundary in seen {
      any file in proposal.files { reader.inspect(layout, file).shows(:valid(boundary)) }
    }

    proposal.targets.add(case)
    if case is :valid(boundary) and seen.has(boundary) { continue }

    outcome = search.find(layout, case, max_bytes)
    nearest = outcome.nearest?.shown
    if nearest != case {
      proposal.excuses[case] = Excuse { obstacle: outcome.obstacle, nearest }
    }

    found = outcome.nearest else continue
    if found.shown is :valid(_) { seen.add_all(reader.inspect(layout, found.bytes).boundaries) }
    proposal.targets.add(found.shown)
    proposal.files.push(found.bytes)
  }

  proposal
}
