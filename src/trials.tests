// Runs the builder and the search for the tests of several modules.
import random { Rng }
import ./builder
import ./builder/drafts { Draft }
import ./cases { Case }
import ./layouts { Layout }
import ./parser
import ./plans { MaxBytes, Plan }
import ./prospects { useful_reaches }
import ./search
import ./search/outcomes { Outcome }
import ./suites

// Returns the plans of every reach that can help.
pub fn plans_for(layout: Layout, case: Case, max_bytes: MaxBytes) -> List<Plan> {
  plans.for_case(layout, case, max_bytes, useful_reaches(layout, case, max_bytes))
}

// Searches with every reach that can help.
pub fn search_fully(layout: Layout, case: Case, max_bytes: MaxBytes) -> Outcome {
  search.find(layout, case, max_bytes, useful_reaches(layout, case, max_bytes))
}

// Returns the draft that a search would start from, with its checksums.
pub fn first_draft(layout: Layout, plan: Plan) -> Draft {
  var draft = builder.build(layout, plan, plan.starting_knobs(layout))
  draft.seals.apply(layout, edit draft.bytes)
  draft
}

// Returns the case's first draft, with about one byte in `odds` replaced, or none if it's too
// large.
pub fn damaged_file(edit rng: Rng, layout: Layout, case: Case, odds: Int) -> List<u8>? {
  var draft = first_draft(layout, plans_for(layout, case, 300)[0]) catch _ { return none }
  for edit byte in draft.bytes {
    if rng.below(odds) == 0 { byte = u8(rng.below([4, 16, 256][rng.below(3)])) }
  }

  draft.bytes
}

pub fn uncovered_names(text: Str, max_bytes: Int = 1000) -> Text {
  layout = parser.parse(text)
  suites.generate(layout, max_bytes).uncovered.map(rule => rule.name_in(layout)).join(" ")
}
