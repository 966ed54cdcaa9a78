// Labels the files that the search proposed, by their bytes alone, and selects those to keep.
import ./cases { Case }
import ./examples { Example, is_truthful }
import ./finished { is_trimmed, resorts_last, stands_in_for }
import ./layouts { Layout }
import ./reader

pub fn select(layout: Layout, files: [List<u8>], wanted: [Case]) -> List<Example> {
  claim every example in result { is_truthful(layout, example) and files.has(example.bytes) }
  claim is_trimmed(layout, result)
  claim resorts_last(layout, result, files)

  // What any of the files shows, one that's kept shows too.
  claim every file in files {
    every case in wanted {
      if reader.inspect(layout, file).shows(case) { stands_in_for(layout, result, file, case) }
    }
  }

  examples.trim(label_all(layout, files, wanted))
}

fn label_all(layout: Layout, files: [List<u8>], wanted: [Case]) -> List<Example> {
  claim every example in result { is_truthful(layout, example) and files.has(example.bytes) }
  claim every example in result {
    every case in example.cases { wanted.has(case) }
  }

  claim every file in files {
    every case in wanted {
      if reader.inspect(layout, file).shows(case) { stands_in_for(layout, result, file, case) }
    }
  }

  // No case is on the labels of both kinds of file.
  claim every example in result {
    every other in result {
      every case in example.cases {
        if other.cases.has(case) { other.is_last_resort == example.is_last_resort }
      }
    }
  }

  // A label only leaves out another's case if its file is a last resort, and the other isn't.
  claim every example in result {
    every other in result {
      every case in example.cases {
        if reader.inspect(layout, other.bytes).shows(case) {
          other.cases.has(case) == not (other.is_last_resort and not example.is_last_resort)
        }
      }
    }
  }

  labeled = files.filter_map(file => examples.label(layout, file, wanted))
  preferred = preferred_cases(labeled)
  all = labeled.map(example => yield_to_preferred(example, preferred))

  prove every at, example in labeled {
    every case in example.cases { all[at].cases.has(case) or preferred.has(case) }
  }

  prove every case in preferred {
    any example in all { example.cases.has(case) and not example.is_last_resort }
  }

  prove every example in labeled {
    every case in example.cases { stands_in_for(layout, all, example.bytes, case) }
  }

  prove every example in all {
    every case in wanted {
      if reader.inspect(layout, example.bytes).shows(case) {
        example.cases.has(case) == not (example.is_last_resort and preferred.has(case))
          and (example.is_last_resort or preferred.has(case))
      }
    }
  }

  prove every example in all {
    every case in example.cases { preferred.has(case) == not example.is_last_resort }
  }

  all
}

// Returns all the cases of the preferred files, which are those that aren't a last resort.
fn preferred_cases(labeled: [Example]) -> Set<Case> {
  claim every example in labeled {
    example.is_last_resort or every case in example.cases { result.has(case) }
  }

  claim every case in result {
    any example in labeled { not example.is_last_resort and example.cases.has(case) }
  }

  var preferred = Set<Case>()
  for example in labeled {
    if not example.is_last_resort { preferred.extend(example.cases) }
  }

  preferred
}

// Takes those cases off the label of a last resort, so that trimming can't leave it as their only
// example.
fn yield_to_preferred(take example: Example, preferred: Set<Case>) -> Example {
  claim result == Example { ..old example, cases: result.cases }
  claim every case: Case {
    result.cases.has(case)
      == ((old example).cases.has(case) and not (result.is_last_resort and preferred.has(case)))
  }

  if example.is_last_resort { example.cases.retain(case => not preferred.has(case)) }
  example
}
