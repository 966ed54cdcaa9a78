// Makes the whole set of files for a layout. The search only proposes files. Their labels, and the
// lists of what's missing, are worked out from their bytes.
import ./builder/drafts { Obstacle }
import ./cases { Boundary, Case, Rule }
import ./examples { Example, covers }
import ./finished { is_finished, is_tested }
import ./labels
import ./layouts { Layout }
import ./plans { MaxBytes, Reach }
import ./reader
import ./search

pub data Suite {
  examples: List<Example>,
  uncovered: List<Rule>,
  missing: List<Case>,
  excuses: Map<Case, Excuse>,  // for each case that the search didn't reach
}

pub data Excuse { obstacle: Obstacle, nearest: Case? }

// This holds if `other` is about something else than the case is.
pub spec fn is_as_near(case: Case, named: Case?, other: Case) -> Bool {
  if case.distance_to(other) is some(limit) {
    named is some(nearest) and case.distance_to(nearest) is some(distance) and distance <= limit
  }
}

pub fn generate(layout: Layout, max_bytes: MaxBytes) -> Suite {
  claim is_finished(layout, result, max_bytes)

  wanted = cases.wanted(layout)
  proposal = propose(layout, wanted, max_bytes)
  excuses = nearest_excuses(proposal)
  kept = labels.select(layout, proposal.files, targets(wanted, excuses))
  prove every case in wanted {
    if offers(layout, proposal, case) { covers(kept, case) }
  }

  prove every case in wanted {
    if proposal.excuses.has(case) and excuses.get(case)?.nearest is some(nearest) {
      offers(layout, proposal, nearest) and covers(kept, nearest)
    }
  }

  uncovered = untested_rules(cases.rules(layout), kept)
  Suite { examples: kept, uncovered, missing: missing_cases(wanted, kept), excuses }
}

// A file that was made for one case may be nearer to another's limit than its own search came.
fn nearest_excuses(proposal: Proposal) -> Map<Case, Excuse> {
  claim every case, excuse in proposal.excuses {
    result.get(case) is some(better)
      and is_nearest(case, better.nearest, excuse.nearest, proposal.seen)
  }

  var excuses = Map<Case, Excuse>()
  for case, excuse in proposal.excuses {
    excuses[case] = Excuse { ..excuse, nearest: nearest_to(case, excuse.nearest, proposal.seen) }
  }

  excuses
}

// Whether `best` is the one that was found or one that was seen, and none of those is nearer.
spec fn is_nearest(case: Case, best: Case?, found: Case?, seen: Set<Boundary>) -> Bool {
  (best == found or (best is some(:valid(boundary)) and seen.has(boundary)))
    and (if found is some(other) { is_as_near(case, best, other) })
    and every boundary in seen { is_as_near(case, best, :valid(boundary)) }
}

// A tie goes to the one that was found for this very limit.
fn nearest_to(case: Case, found: Case?, seen: Set<Boundary>) -> Case? {
  claim is_nearest(case, result, found, seen)

  :valid(limit) = case else return found
  var best = found
  for boundary in seen {
    distance = distance_between(limit, boundary) else continue
    if is_nearer(limit, distance, best) { best = :valid(boundary) }
  }

  best
}

fn is_nearer(limit: Boundary, distance: i128, best: Case?) -> Bool {
  some(:valid(other)) = best else return true
  least = distance_between(limit, other) else return true
  distance < least
}

fn distance_between(a: Boundary, b: Boundary) -> i128? {
  claim result == Case.valid(a).distance_to(:valid(b))

  match (a, b) {
    (:value(id, x), :value(other, y))
        | (:records(id, x), :records(other, y))
        | (:padding(id, x), :padding(other, y)) if id == other => (x - y).abs()
    else => if a == b { 0 } else { none }
  }
}

// Returns the cases to label: each wanted one, and after it the nearest, if it's out of reach.
fn targets(wanted: [Case], excuses: Map<Case, Excuse>) -> List<Case> {
  claim every case in wanted {
    result.has(case) and if excuses.get(case)?.nearest is some(nearest) { result.has(nearest) }
  }

  var all = Set<Case>()
  for case in wanted {
    all.add(case)
    if excuses.get(case)?.nearest is some(nearest) { all.add(nearest) }
  }

  all.keys()
}

fn untested_rules(rules: [Rule], kept: [Example]) -> List<Rule> {
  claim every rule in rules { result.has(rule) == not is_tested(kept, rule) }
  claim every rule in result { rules.has(rule) }

  broken = Set.of(kept.map(example => example.broken))
  rules.filter(rule => not broken.has(rule))
}

fn missing_cases(wanted: [Case], kept: [Example]) -> List<Case> {
  claim every case in wanted { result.has(case) == not covers(kept, case) }
  claim every case in result { wanted.has(case) }

  var covered = Set<Case>()
  for example in kept { covered.extend(example.cases) }
  wanted.filter(case => not covered.has(case))
}

pub data Proposal {
  files: List<List<u8>> = [],
  seen: Set<Boundary> = Set(),  // all that the valid files have
  seen_without_spare_bytes: Set<Boundary> = Set(),
  excuses: Map<Case, Excuse> = Map(),
}

spec fn offers(layout: Layout, proposal: Proposal, case: Case) -> Bool {
  any file in proposal.files { reader.inspect(layout, file).shows(case) }
}

// There's a file for the case, or else an excuse that's as near as the search first came.
spec fn is_served(layout: Layout, proposal: Proposal, case: Case, max_bytes: MaxBytes) -> Bool {
  offers(layout, proposal, case)
    or (proposal.excuses.get(case) is some(excuse)
      and if search.find(layout, case, max_bytes, first_reaches(case)).nearest is some(found) {
        is_as_near(case, excuse.nearest, found.shown)
      })
}

// What it says of its files is true, and `seen` leaves nothing out.
spec fn is_consistent(layout: Layout, proposal: Proposal) -> Bool {
  (every _, excuse in proposal.excuses {
    if excuse.nearest is some(nearest) { offers(layout, proposal, nearest) }
  })
    and every boundary: Boundary {
      proposal.seen.has(boundary) == offers(layout, proposal, :valid(boundary))
    }
}

// A file that's made for a later case may have a boundary too, so further reaches can wait for
// that.
pub fn first_reaches(case: Case) -> List<Reach> {
  if case is :valid(_) { [:narrow] } else { Reach.all }
}

pub fn propose(layout: Layout, wanted: [Case], max_bytes: MaxBytes) -> Proposal {
  claim every case in wanted { is_served(layout, result, case, max_bytes) }
  claim is_consistent(layout, result)
  claim every file in result.files { file.size <= max_bytes }

  var proposal = Proposal {}
  for at, case in wanted {
    invariant every each in wanted[..at] { is_served(layout, proposal, each, max_bytes) }
    invariant is_consistent(layout, proposal)

    if case is :valid(boundary) and proposal.seen.has(boundary) { continue }

    outcome = search.find(layout, case, max_bytes, first_reaches(case))
    nearest = outcome.nearest?.shown
    if nearest != case {
      proposal.excuses[case] = Excuse { obstacle: outcome.obstacle, nearest }
    }

    found = outcome.nearest else continue
    if found.shown is :valid(_) { proposal.see(reader.inspect(layout, found.bytes).boundaries) }
    proposal.files.push(found.bytes)
  }

  for reach in Reach.all[1..] {
    for case in wanted {
      if case is :valid(boundary) { proposal.retry(layout, boundary, max_bytes, reach) }
    }
  }

  proposal
}

fn Proposal.see(edit self, boundaries: Set<Boundary>) {
  @seen.add_all(boundaries)
  if not boundaries.has(:trailing) { @seen_without_spare_bytes.add_all(boundaries) }
}

// Whether the search already came as near as a further reach could be expected to.
fn is_beyond_help(
  layout: Layout,
  boundary: Boundary,
  excuse: Excuse,
  max_bytes: MaxBytes,
  reach: Reach,
) -> Bool {
  :value(id, limit) | :records(id, limit) = boundary else return false
  if excuse.nearest is none or (reach is :spare and layout.number(id).role is :size(:file)) {
    return false
  }

  if limit > max_bytes { return excuse.obstacle is :too_large }

  // An empty part can lie anywhere in a file, so the order of the parts isn't what's in its way.
  reach is :wider
    and layout.number(id).role is :offset(part)
    and layout.can_be_empty(part)
    and not layout.has_listed_offset()
    and not layout.has_listed_size()
}

// Looks further for a boundary that has no file, or only has one with spare bytes.
fn Proposal.retry(
  edit self,
  layout: Layout,
  boundary: Boundary,
  max_bytes: MaxBytes,
  reach: Reach,
) {
  proved require is_consistent(layout, self)
  claim is_consistent(layout, self)
  claim every file in @files { (old @files).has(file) or file.size <= max_bytes }
  claim every search.find(_) returned outcome {
    if outcome.nearest is some(found) { @files.has(found.bytes) }
  }

  claim every each: Case {
    if is_served(layout, old self, each, max_bytes) { is_served(layout, self, each, max_bytes) }
  }

  case = Case.valid(boundary)
  excuse = @excuses.get(case) else return
  has_file = if reach is :spare or boundary is :trailing {
    @seen.has(boundary)
  } else {
    @seen_without_spare_bytes.has(boundary)
  }

  if has_file or is_beyond_help(layout, boundary, excuse, max_bytes, reach) { return }
  outcome = search.find(layout, case, max_bytes, [reach])
  found = outcome.nearest else return
  if is_nearer(boundary, found.distance, excuse.nearest) {
    @excuses[case] = Excuse { obstacle: outcome.obstacle, nearest: found.shown }
  }

  // Trimming drops the first files first, so this one only stays if it has something new.
  @see(reader.inspect(layout, found.bytes).boundaries)
  @files.insert(0, found.bytes)
}
