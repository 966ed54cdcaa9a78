// Schedules the searches for a layout's cases, and collects the files that they propose.
import ./cases { Boundary, Case }
import ./excuses { Excuse, is_as_near, is_nearer }
import ./layouts { Layout }
import ./plans { MaxBytes, Reach }
import ./prospects { first_reaches, is_worth_retrying }
import ./reader
import ./search

pub data Proposal {
  files: List<List<u8>> = [],
  seen: Set<Boundary> = Set(),  // all that the valid files have
  seen_without_spare_bytes: Set<Boundary> = Set(),
  excuses: Map<Case, Excuse> = Map(),
}

pub spec fn offers(layout: Layout, proposal: Proposal, case: Case) -> Bool {
  any file in proposal.files { reader.inspect(layout, file).shows(case) }
}

// There's a file for the case, or else an excuse that's as near as the search first came.
spec fn is_served(layout: Layout, proposal: Proposal, case: Case, max_bytes: MaxBytes) -> Bool {
  offers(layout, proposal, case)
    or (proposal.excuses.get(case) is some(excuse)
      and if search.find(layout, case, max_bytes, first_reaches(layout, case, max_bytes)).nearest
          is some(found) {
            is_as_near(case, excuse.nearest, found.shown)
          })
}

// What it says of its files is true, and `seen` leaves nothing out.
spec fn is_consistent(layout: Layout, proposal: Proposal) -> Bool {
  (every _, excuse in proposal.excuses {
    if excuse.nearest is some(nearest) { offers(layout, proposal, nearest) }
  })
    and every boundary: Boundary {
      proposal.seen.has(boundary) == offers(layout, proposal, :valid(boundary))
    }
}

pub fn propose(layout: Layout, wanted: [Case], max_bytes: MaxBytes) -> Proposal {
  claim every case in wanted { is_served(layout, result, case, max_bytes) }
  claim is_consistent(layout, result)
  claim every file in result.files { file.size <= max_bytes }

  var proposal = Proposal {}
  for at, case in wanted {
    invariant every each in wanted[..at] { is_served(layout, proposal, each, max_bytes) }
    invariant is_consistent(layout, proposal)

    if case is :valid(boundary) and proposal.seen.has(boundary) { continue }

    outcome = search.find(layout, case, max_bytes, first_reaches(layout, case, max_bytes))
    nearest = outcome.nearest?.shown
    if nearest != case {
      proposal.excuses[case] = Excuse { obstacle: outcome.obstacle, nearest }
    }

    found = outcome.nearest else continue
    if found.shown is :valid(_) { proposal.see(reader.inspect(layout, found.bytes).boundaries) }
    proposal.files.push(found.bytes)
  }

  for reach in Reach.all[1..] {
    for case in wanted {
      if case is :valid(boundary) { proposal.retry(layout, boundary, max_bytes, reach) }
    }
  }

  proposal
}

fn Proposal.see(edit self, boundaries: Set<Boundary>) {
  @seen.add_all(boundaries)
  if not boundaries.has(:trailing) { @seen_without_spare_bytes.add_all(boundaries) }
}

// Looks further for a boundary that has no file, or only has one with spare bytes.
fn Proposal.retry(
  edit self,
  layout: Layout,
  boundary: Boundary,
  max_bytes: MaxBytes,
  reach: Reach,
) {
  proved require is_consistent(layout, self)
  claim is_consistent(layout, self)
  claim every file in @files { (old @files).has(file) or file.size <= max_bytes }
  claim every search.find(_) returned outcome {
    if outcome.nearest is some(found) { @files.has(found.bytes) }
  }

  claim every each: Case {
    if is_served(layout, old self, each, max_bytes) { is_served(layout, self, each, max_bytes) }
  }

  case = Case.valid(boundary)
  excuse = @excuses.get(case) else return
  has_file = if reach is :spare or boundary is :trailing {
    @seen.has(boundary)
  } else {
    @seen_without_spare_bytes.has(boundary)
  }

  if has_file or not is_worth_retrying(layout, boundary, excuse, max_bytes, reach) { return }
  outcome = search.find(layout, case, max_bytes, [reach])
  found = outcome.nearest else return
  if is_nearer(boundary, found.distance, excuse.nearest) {
    @excuses[case] = Excuse { obstacle: outcome.obstacle, nearest: found.shown }
  }

  // Trimming drops the first files first, so this one only stays if it has something new.
  @see(reader.inspect(layout, found.bytes).boundaries)
  @files.insert(0, found.bytes)
}
