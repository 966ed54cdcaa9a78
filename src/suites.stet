// Makes the whole set of files for a layout. The search only proposes files. Their labels, and the
// lists of what's missing, are worked out from their bytes.
import ./builder/drafts { Obstacle }
import ./cases { Boundary, Case, Rule }
import ./examples { Example, covers, is_truthful }
import ./layouts { Layout }
import ./plans { MaxBytes, Reach }
import ./reader
import ./search

pub data Suite {
  examples: List<Example>,
  uncovered: List<Rule>,
  missing: List<Case>,
  excuses: Map<Case, Excuse>,  // for each case that the search didn't reach
}

pub data Excuse { obstacle: Obstacle, nearest: Case? }

spec fn is_tested(kept: [Example], rule: Rule) -> Bool {
  any example in kept { example.broken == rule }
}

// Every label is true, and a rule or a case is listed just when it has no file.
spec fn is_honest(layout: Layout, suite: Suite) -> Bool {
  (every example in suite.examples { is_truthful(layout, example) })
    and (every rule in cases.rules(layout) {
      suite.uncovered.has(rule) == not is_tested(suite.examples, rule)
    })
    and (every rule in suite.uncovered { cases.rules(layout).has(rule) })
    and (every case in suite.missing { cases.wanted(layout).has(case) })
    and every case in cases.wanted(layout) {
      suite.missing.has(case) == not covers(suite.examples, case)
    }
}

// Each file has a case that the reader finds in no other, though a last resort can't
// stand in for a file that isn't one. This goes by the other files' bytes, so leaving a case out of
// their labels wouldn't satisfy it.
spec fn is_trimmed(layout: Layout, kept: [Example]) -> Bool {
  every i in 0..kept.size {
    any case in kept[i].cases {
      every other in 0..kept.size {
        other == i
          or not reader.inspect(layout, kept[other].bytes).shows(case)
          or (kept[other].is_last_resort and not kept[i].is_last_resort)
      }
    }
  }
}

// One of the examples has the case, and is only a last resort if `file` is too.
spec fn stands_in_for(layout: Layout, kept: [Example], file: [u8], case: Case) -> Bool {
  any example in kept {
    example.cases.has(case)
      and (reader.inspect(layout, file).is_last_resort() or not example.is_last_resort)
  }
}

// A case is only missing if none of the search's files had it, trimmed or not. And if one of
// them wasn't a last resort, nor is one that's kept.
spec fn loses_no_case(layout: Layout, suite: Suite, max_bytes: MaxBytes) -> Bool {
  every file in propose(layout, cases.wanted(layout), max_bytes).files {
    every case in cases.wanted(layout) {
      if reader.inspect(layout, file).shows(case) {
        stands_in_for(layout, suite.examples, file, case)
      }
    }
  }
}

// A file that's a last resort is only kept for cases that none of the other kind of `files` has.
spec fn resorts_last(layout: Layout, kept: [Example], files: [List<u8>]) -> Bool {
  every example in kept {
    every file in files {
      every case in example.cases {
        if example.is_last_resort and reader.inspect(layout, file).shows(case) {
          reader.inspect(layout, file).is_last_resort()
        }
      }
    }
  }
}

// The reason for a missing case names a number that's as near to it as in any file that the search
// gave: its own, or a valid one for another case. Only the case itself is as near as an exact
// find, so a set can't just leave its files out and list everything.
spec fn keeps_nearest(layout: Layout, suite: Suite, max_bytes: MaxBytes) -> Bool {
  every case in suite.missing {
    named = suite.excuses.get(case)?.nearest
    (if search.find(layout, case, max_bytes, first_reaches(case)).nearest is some(found) {
      is_as_near(case, named, found.shown)
    })
      and every file in propose(layout, cases.wanted(layout), max_bytes).files {
        every boundary: Boundary {
          if reader.inspect(layout, file).shows(:valid(boundary)) {
            is_as_near(case, named, :valid(boundary))
          }
        }
      }
  }
}

// This holds if `other` is about something else than the case is.
spec fn is_as_near(case: Case, named: Case?, other: Case) -> Bool {
  if case.distance_to(other) is some(limit) {
    named is some(nearest) and case.distance_to(nearest) is some(distance) and distance <= limit
  }
}

// Each missing case has a reason, and a case that the reason says the set has is really there.
spec fn explains_missing(suite: Suite) -> Bool {
  every case in suite.missing {
    suite.excuses.get(case) is some(excuse)
      and if excuse.nearest is some(nearest) { covers(suite.examples, nearest) }
  }
}

// All that has to hold of a set before it's saved.
pub spec fn is_finished(layout: Layout, suite: Suite, max_bytes: MaxBytes) -> Bool {
  is_honest(layout, suite)
    and is_trimmed(layout, suite.examples)
    and loses_no_case(layout, suite, max_bytes)
    and resorts_last(layout, suite.examples, propose(layout, cases.wanted(layout), max_bytes).files)
    and keeps_nearest(layout, suite, max_bytes)
    and explains_missing(suite)
    and every example in suite.examples { example.bytes.size <= max_bytes }
}

pub fn generate(layout: Layout, max_bytes: MaxBytes) -> Suite {
  claim is_finished(layout, result, max_bytes)

  wanted = cases.wanted(layout)
  proposal = propose(layout, wanted, max_bytes)
  excuses = nearest_excuses(proposal)
  kept = select(layout, proposal.files, targets(wanted, excuses))
  prove every case in wanted {
    if offers(layout, proposal, case) { covers(kept, case) }
  }

  prove every case in wanted {
    if proposal.excuses.has(case) and excuses.get(case)?.nearest is some(nearest) {
      offers(layout, proposal, nearest) and covers(kept, nearest)
    }
  }

  uncovered = untested_rules(cases.rules(layout), kept)
  Suite { examples: kept, uncovered, missing: missing_cases(wanted, kept), excuses }
}

// A file that was made for one case may be nearer to another's limit than its own search came.
fn nearest_excuses(proposal: Proposal) -> Map<Case, Excuse> {
  claim every case, excuse in proposal.excuses {
    result.get(case) is some(better)
      and is_nearest(case, better.nearest, excuse.nearest, proposal.seen)
  }

  var excuses = Map<Case, Excuse>()
  for case, excuse in proposal.excuses {
    excuses[case] = Excuse { ..excuse, nearest: nearest_to(case, excuse.nearest, proposal.seen) }
  }

  excuses
}

// Whether `best` is the one that was found or one that was seen, and none of those is nearer.
spec fn is_nearest(case: Case, best: Case?, found: Case?, seen: Set<Boundary>) -> Bool {
  (best == found or (best is some(:valid(boundary)) and seen.has(boundary)))
    and (if found is some(other) { is_as_near(case, best, other) })
    and every boundary in seen { is_as_near(case, best, :valid(boundary)) }
}

// A tie goes to the one that was found for this very limit.
fn nearest_to(case: Case, found: Case?, seen: Set<Boundary>) -> Case? {
  claim is_nearest(case, result, found, seen)

  :valid(limit) = case else return found
  var best = found
  for boundary in seen {
    distance = distance_between(limit, boundary) else continue
    if is_nearer(limit, distance, best) { best = :valid(boundary) }
  }

  best
}

fn is_nearer(limit: Boundary, distance: i128, best: Case?) -> Bool {
  some(:valid(other)) = best else return true
  least = distance_between(limit, other) else return true
  distance < least
}

fn distance_between(a: Boundary, b: Boundary) -> i128? {
  claim result == Case.valid(a).distance_to(:valid(b))

  match (a, b) {
    (:value(id, x), :value(other, y))
        | (:records(id, x), :records(other, y))
        | (:padding(id, x), :padding(other, y)) if id == other => (x - y).abs()
    else => if a == b { 0 } else { none }
  }
}

// Returns the cases to label: each wanted one, and after it the nearest, if it's out of reach.
fn targets(wanted: [Case], excuses: Map<Case, Excuse>) -> List<Case> {
  claim every case in wanted {
    result.has(case) and if excuses.get(case)?.nearest is some(nearest) { result.has(nearest) }
  }

  var all = Set<Case>()
  for case in wanted {
    all.add(case)
    if excuses.get(case)?.nearest is some(nearest) { all.add(nearest) }
  }

  all.keys()
}

fn untested_rules(rules: [Rule], kept: [Example]) -> List<Rule> {
  claim every rule in rules { result.has(rule) == not is_tested(kept, rule) }
  claim every rule in result { rules.has(rule) }

  broken = Set.of(kept.map(example => example.broken))
  rules.filter(rule => not broken.has(rule))
}

fn missing_cases(wanted: [Case], kept: [Example]) -> List<Case> {
  claim every case in wanted { result.has(case) == not covers(kept, case) }
  claim every case in result { wanted.has(case) }

  var covered = Set<Case>()
  for example in kept { covered.extend(example.cases) }
  wanted.filter(case => not covered.has(case))
}

fn select(layout: Layout, files: [List<u8>], wanted: [Case]) -> List<Example> {
  claim every example in result { is_truthful(layout, example) and files.has(example.bytes) }
  claim is_trimmed(layout, result)
  claim resorts_last(layout, result, files)

  // What any of the files shows, one that's kept shows too.
  claim every file in files {
    every case in wanted {
      if reader.inspect(layout, file).shows(case) { stands_in_for(layout, result, file, case) }
    }
  }

  examples.trim(label_all(layout, files, wanted))
}

fn label_all(layout: Layout, files: [List<u8>], wanted: [Case]) -> List<Example> {
  claim every example in result { is_truthful(layout, example) and files.has(example.bytes) }
  claim every example in result {
    every case in example.cases { wanted.has(case) }
  }

  claim every file in files {
    every case in wanted {
      if reader.inspect(layout, file).shows(case) { stands_in_for(layout, result, file, case) }
    }
  }

  // No case is on the labels of both kinds of file.
  claim every example in result {
    every other in result {
      every case in example.cases {
        if other.cases.has(case) { other.is_last_resort == example.is_last_resort }
      }
    }
  }

  // A label only leaves out another's case if its file is a last resort, and the other isn't.
  claim every example in result {
    every other in result {
      every case in example.cases {
        if reader.inspect(layout, other.bytes).shows(case) {
          other.cases.has(case) == not (other.is_last_resort and not example.is_last_resort)
        }
      }
    }
  }

  labeled = files.filter_map(file => examples.label(layout, file, wanted))
  exact = examples.exact_cases(labeled)
  all = labeled.map(example => examples.yield_to_exact(example, exact))

  prove every at, example in labeled {
    every case in example.cases { all[at].cases.has(case) or exact.has(case) }
  }

  prove every case in exact {
    any example in all { example.cases.has(case) and not example.is_last_resort }
  }

  prove every example in labeled {
    every case in example.cases { stands_in_for(layout, all, example.bytes, case) }
  }

  prove every example in all {
    every case in wanted {
      if reader.inspect(layout, example.bytes).shows(case) {
        example.cases.has(case) == not (example.is_last_resort and exact.has(case))
          and (example.is_last_resort or exact.has(case))
      }
    }
  }

  prove every example in all {
    every case in example.cases { exact.has(case) == not example.is_last_resort }
  }

  all
}

type Proposal {
  files: List<List<u8>> = [],
  seen: Set<Boundary> = Set(),          // all that the valid files have
  seen_exactly: Set<Boundary> = Set(),  // all that those without spare bytes have
  excuses: Map<Case, Excuse> = Map(),
}

spec fn offers(layout: Layout, proposal: Proposal, case: Case) -> Bool {
  any file in proposal.files { reader.inspect(layout, file).shows(case) }
}

// There's a file for the case, or else an excuse that's as near as the search first came.
spec fn is_served(layout: Layout, proposal: Proposal, case: Case, max_bytes: MaxBytes) -> Bool {
  offers(layout, proposal, case)
    or (proposal.excuses.get(case) is some(excuse)
      and if search.find(layout, case, max_bytes, first_reaches(case)).nearest is some(found) {
        is_as_near(case, excuse.nearest, found.shown)
      })
}

// What it says of its files is true, and `seen` leaves nothing out.
spec fn is_consistent(layout: Layout, proposal: Proposal) -> Bool {
  (every _, excuse in proposal.excuses {
    if excuse.nearest is some(nearest) { offers(layout, proposal, nearest) }
  })
    and every boundary: Boundary {
      proposal.seen.has(boundary) == offers(layout, proposal, :valid(boundary))
    }
}

// A file that's made for a later case may have a boundary too, so further reaches can wait for
// that.
fn first_reaches(case: Case) -> List<Reach> {
  if case is :valid(_) { [:narrow] } else { Reach.all }
}

fn propose(layout: Layout, wanted: [Case], max_bytes: MaxBytes) -> Proposal {
  claim every case in wanted { is_served(layout, result, case, max_bytes) }
  claim is_consistent(layout, result)
  claim every file in result.files { file.size <= max_bytes }

  var proposal = Proposal {}
  for at, case in wanted {
    invariant every each in wanted[..at] { is_served(layout, proposal, each, max_bytes) }
    invariant is_consistent(layout, proposal)

    if case is :valid(boundary) and proposal.seen.has(boundary) { continue }

    outcome = search.find(layout, case, max_bytes, first_reaches(case))
    nearest = outcome.nearest?.shown
    if nearest != case {
      proposal.excuses[case] = Excuse { obstacle: outcome.obstacle, nearest }
    }

    found = outcome.nearest else continue
    if found.shown is :valid(_) { proposal.see(reader.inspect(layout, found.bytes).boundaries) }
    proposal.files.push(found.bytes)
  }

  for reach in Reach.all[1..] {
    for case in wanted {
      if case is :valid(boundary) { proposal.retry(layout, boundary, max_bytes, reach) }
    }
  }

  proposal
}

fn Proposal.see(edit self, boundaries: Set<Boundary>) {
  @seen.add_all(boundaries)
  if not boundaries.has(:trailing) { @seen_exactly.add_all(boundaries) }
}

// Whether the search already came as near as a further reach could be expected to.
fn is_beyond_help(
  layout: Layout,
  boundary: Boundary,
  excuse: Excuse,
  max_bytes: MaxBytes,
  reach: Reach,
) -> Bool {
  :value(id, limit) | :records(id, limit) = boundary else return false
  if excuse.nearest is none or (reach is :spare and layout.number(id).role is :size(:file)) {
    return false
  }

  if limit > max_bytes { return excuse.obstacle is :too_large }

  // An empty part can lie anywhere in a file, so the order of the parts isn't what's in its way.
  reach is :wider
    and layout.number(id).role is :offset(part)
    and layout.can_be_empty(part)
    and not layout.has_listed_offset()
    and not layout.has_listed_size()
}

// Looks further for a boundary that has no file, or only has one with spare bytes.
fn Proposal.retry(
  edit self,
  layout: Layout,
  boundary: Boundary,
  max_bytes: MaxBytes,
  reach: Reach,
) {
  proved require is_consistent(layout, self)
  claim is_consistent(layout, self)
  claim every file in @files { (old @files).has(file) or file.size <= max_bytes }
  claim every search.find(_) returned outcome {
    if outcome.nearest is some(found) { @files.has(found.bytes) }
  }

  claim every each: Case {
    if is_served(layout, old self, each, max_bytes) { is_served(layout, self, each, max_bytes) }
  }

  case = Case.valid(boundary)
  excuse = @excuses.get(case) else return
  has_file = if reach is :spare or boundary is :trailing {
    @seen.has(boundary)
  } else {
    @seen_exactly.has(boundary)
  }

  if has_file or is_beyond_help(layout, boundary, excuse, max_bytes, reach) { return }
  outcome = search.find(layout, case, max_bytes, [reach])
  found = outcome.nearest else return
  if is_nearer(boundary, found.distance, excuse.nearest) {
    @excuses[case] = Excuse { obstacle: outcome.obstacle, nearest: found.shown }
  }

  // Trimming drops the first files first, so this one only stays if it has something new.
  @see(reader.inspect(layout, found.bytes).boundaries)
  @files.insert(0, found.bytes)
}
