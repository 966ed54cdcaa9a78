// Makes the whole set of files for a layout. The search only proposes files. Their labels, and the
// lists of what's missing, are worked out from their bytes.
import ./cases { Case, Rule }
import ./examples { Example, covers }
import ./excuses { Excuse, nearest_excuses }
import ./finished { is_finished, is_tested }
import ./labels
import ./layouts { Layout }
import ./plans { MaxBytes }
import ./proposals { offers, propose }

pub data Suite {
  examples: List<Example>,
  uncovered: List<Rule>,
  missing: List<Case>,
  excuses: Map<Case, Excuse>,  // for each case that the search didn't reach
}

pub fn generate(layout: Layout, max_bytes: MaxBytes) -> Suite {
  claim is_finished(layout, result, max_bytes)

  wanted = cases.wanted(layout)
  proposal = propose(layout, wanted, max_bytes)
  excuses = nearest_excuses(proposal.excuses, proposal.seen)
  kept = labels.select(layout, proposal.files, targets(wanted, excuses))
  prove every case in wanted {
    if offers(layout, proposal, case) { covers(kept, case) }
  }

  prove every case in wanted {
    if proposal.excuses.has(case) and excuses.get(case)?.nearest is some(nearest) {
      offers(layout, proposal, nearest) and covers(kept, nearest)
    }
  }

  uncovered = untested_rules(cases.rules(layout), kept)
  Suite { examples: kept, uncovered, missing: missing_cases(wanted, kept), excuses }
}

// Returns the cases to label: each wanted one, and after it the nearest, if it's out of reach.
fn targets(wanted: [Case], excuses: Map<Case, Excuse>) -> List<Case> {
  claim every case in wanted {
    result.has(case) and if excuses.get(case)?.nearest is some(nearest) { result.has(nearest) }
  }

  var all = Set<Case>()
  for case in wanted {
    all.add(case)
    if excuses.get(case)?.nearest is some(nearest) { all.add(nearest) }
  }

  all.keys()
}

fn untested_rules(rules: [Rule], kept: [Example]) -> List<Rule> {
  claim every rule in rules { result.has(rule) == not is_tested(kept, rule) }
  claim every rule in result { rules.has(rule) }

  broken = Set.of(kept.map(example => example.broken))
  rules.filter(rule => not broken.has(rule))
}

fn missing_cases(wanted: [Case], kept: [Example]) -> List<Case> {
  claim every case in wanted { result.has(case) == not covers(kept, case) }
  claim every case in result { wanted.has(case) }

  var covered = Set<Case>()
  for example in kept { covered.extend(example.cases) }
  wanted.filter(case => not covered.has(case))
}
