// What a finished set is. These terms are only for claims, and never run.
import ./cases { Boundary, Case, Rule }
import ./examples { Example, covers, is_truthful }
import ./excuses { is_as_near }
import ./layouts { Layout }
import ./plans { MaxBytes }
import ./proposals { propose }
import ./prospects { first_reaches }
import ./reader
import ./search
import ./suites { Suite }

// All that has to hold of a set before it's saved.
pub spec fn is_finished(layout: Layout, suite: Suite, max_bytes: MaxBytes) -> Bool {
  is_honest(layout, suite)
    and is_trimmed(layout, suite.examples)
    and loses_no_case(layout, suite, max_bytes)
    and resorts_last(layout, suite.examples, propose(layout, cases.wanted(layout), max_bytes).files)
    and keeps_nearest(layout, suite, max_bytes)
    and explains_missing(suite)
    and every example in suite.examples { example.bytes.size <= max_bytes }
}

pub spec fn is_tested(kept: [Example], rule: Rule) -> Bool {
  any example in kept { example.broken == rule }
}

// Every label is true, and a rule or a case is listed just when it has no file.
spec fn is_honest(layout: Layout, suite: Suite) -> Bool {
  (every example in suite.examples { is_truthful(layout, example) })
    and (every rule in cases.rules(layout) {
      suite.uncovered.has(rule) == not is_tested(suite.examples, rule)
    })
    and (every rule in suite.uncovered { cases.rules(layout).has(rule) })
    and (every case in suite.missing { cases.wanted(layout).has(case) })
    and every case in cases.wanted(layout) {
      suite.missing.has(case) == not covers(suite.examples, case)
    }
}

// Each file has a case that the reader finds in no other, though a last resort can't
// stand in for a file that isn't one. This goes by the other files' bytes, so leaving a case out of
// their labels wouldn't satisfy it.
pub spec fn is_trimmed(layout: Layout, kept: [Example]) -> Bool {
  every i in 0..kept.size {
    any case in kept[i].cases {
      every other in 0..kept.size {
        other == i
          or not reader.inspect(layout, kept[other].bytes).shows(case)
          or (kept[other].is_last_resort and not kept[i].is_last_resort)
      }
    }
  }
}

// One of the examples has the case, and is only a last resort if `file` is too.
pub spec fn stands_in_for(layout: Layout, kept: [Example], file: [u8], case: Case) -> Bool {
  any example in kept {
    example.cases.has(case)
      and (reader.inspect(layout, file).is_last_resort() or not example.is_last_resort)
  }
}

// A case is only missing if none of the search's files had it, trimmed or not. And if one of
// them wasn't a last resort, nor is one that's kept.
spec fn loses_no_case(layout: Layout, suite: Suite, max_bytes: MaxBytes) -> Bool {
  every file in propose(layout, cases.wanted(layout), max_bytes).files {
    every case in cases.wanted(layout) {
      if reader.inspect(layout, file).shows(case) {
        stands_in_for(layout, suite.examples, file, case)
      }
    }
  }
}

// A file that's a last resort is only kept for cases that none of the other kind of `files` has.
pub spec fn resorts_last(layout: Layout, kept: [Example], files: [List<u8>]) -> Bool {
  every example in kept {
    every file in files {
      every case in example.cases {
        if example.is_last_resort and reader.inspect(layout, file).shows(case) {
          reader.inspect(layout, file).is_last_resort()
        }
      }
    }
  }
}

// The reason for a missing case names a number that's as near to it as in any file that the search
// gave: its own, or a valid one for another case. Only the case itself is as near as an exact
// find, so a set can't just leave its files out and list everything.
spec fn keeps_nearest(layout: Layout, suite: Suite, max_bytes: MaxBytes) -> Bool {
  every case in suite.missing {
    named = suite.excuses.get(case)?.nearest
    (if search.find(layout, case, max_bytes, first_reaches(layout, case, max_bytes)).nearest
        is some(found) {
      is_as_near(case, named, found.shown)
    })
      and every file in propose(layout, cases.wanted(layout), max_bytes).files {
        every boundary: Boundary {
          if reader.inspect(layout, file).shows(:valid(boundary)) {
            is_as_near(case, named, :valid(boundary))
          }
        }
      }
  }
}

// Each missing case has a reason, and a case that the reason says the set has is really there.
spec fn explains_missing(suite: Suite) -> Bool {
  every case in suite.missing {
    suite.excuses.get(case) is some(excuse)
      and if excuse.nearest is some(nearest) { covers(suite.examples, nearest) }
  }
}
