// Looks for a file that has one case and no other fault. The first draft usually does. But a size,
// an offset or padding can't just be set, and a count may overflow a size around it. So the search
// turns the draft's knobs, always going on from the best draft that it hasn't yet explored.
part search/moves, search/remedies

import ./builder
import ./builder/drafts { Draft }
import ./cases { Case }
import ./knobs { Knob, Knobs }
import ./layouts { Alignment, FieldId, Layout }
import ./plans { MaxBytes, Plan, Reach }
import ./reader
import ./search/budgets { Budget }
import ./search/outcomes { Found, Outcome, Progress, would_improve }
import ./search/points { Frontier, Point, Score, is_better }
import ./search/tangles { Hindrance, Tangle }

const max_rounds = 64

pub fn find(layout: Layout, case: Case, max_bytes: MaxBytes, reaches: [Reach]) -> Outcome {
  claim if result.nearest is some(found) { reader.inspect(layout, found.bytes).shows(found.shown) }
  claim if result.nearest is some(found) { found.bytes.size <= max_bytes }
  claim if result.nearest is some(found) { case.distance_to(found.shown) == found.distance }

  // None of the places that it tries has a nearer file.
  claim every plan in plans.for_case(layout, case, max_bytes, reaches) {
    if follow(layout, plan) returns outcome {
      if confirmed(layout, outcome) returns kept { is_no_worse(result.nearest, kept.nearest) }
    }
  }

  var best = Outcome {}
  all = plans.for_case(layout, case, max_bytes, reaches)
  for at, plan in all {
    invariant every tried in all[..at] {
      is_no_worse(best.nearest, confirmed(layout, follow(layout, tried)).nearest)
    }

    outcome = confirmed(layout, follow(layout, plan))
    if outcome.nearest is some(found) {
      if found.distance == 0 { return outcome }
      if would_improve(found.distance, best.nearest) { best = outcome }
    } else if best == Outcome {} {
      best = outcome
    }
  }

  best
}

// Drops a file in which the reader sees something else than the builder meant.
fn confirmed(layout: Layout, take outcome: Outcome) -> Outcome {
  claim if outcome.nearest is some(found)
      and reader.inspect(layout, found.bytes).shows(found.shown) {
    result.nearest == found
  }

  found = outcome.nearest else return outcome
  findings = reader.inspect(layout, found.bytes)
  if findings.shows(found.shown) { return outcome }
  other = findings.faults.first_where(fault => found.shown != :faulty(fault)) else return Outcome {}
  Outcome { obstacle: :breaks(other.rule(layout)) }
}

type Search {
  layout: read Layout,
  plan: Plan,
  budget: Budget,
  progress: Progress = Progress(),
  frontier: Frontier = Frontier(),
  tangle: Tangle = Tangle {},
}
  claim if @progress.nearest is some(found) { found.bytes.size <= @plan.max_bytes }
  claim if @progress.nearest is some(found) {
    @plan.case.distance_to(found.shown) == found.distance
  }

  // Once a valid file is built, the search always has one that's at least as near.
  claim every method {
    @plan.case == old @plan.case
      and if @plan.case is :valid(_) {
        is_no_worse(@progress.nearest, old @progress.nearest)
          and beats_every_draft(@progress.nearest)
      }
  }

// Whether it's as near as each draft so far that had the case, and nothing in its way.
spec fn beats_every_draft(nearest: Found?) -> Bool {
  every builder.build(_) returned draft {
    if draft.shown is not none and draft.obstacle is none {
      nearest is some(found) and found.distance <= draft.distance
    }
  }
}

spec fn is_no_worse(found: Found?, other: Found?) -> Bool {
  other is none or (found is some(a) and other is some(b) and a.distance <= b.distance)
}

fn follow(layout: Layout, plan: Plan) -> Outcome {
  claim if result.nearest is some(found) { found.bytes.size <= plan.max_bytes }
  claim if result.nearest is some(found) { plan.case.distance_to(found.shown) == found.distance }

  // It gives the nearest of all the valid files that it builds.
  claim if plan.case is :valid(_) { beats_every_draft(result.nearest) }

  budget = Budget(if plan.reach is :narrow { :narrow_reach } else { :further_reach })
  var search = Search { layout, plan, budget }
  has_room = search.run()
  while has_room and not search.progress.is_done and search.change_approach() { _ = search.run() }

  obstacle = if has_room { search.progress.obstacle() } else { :too_large }
  Outcome { nearest: (take search.progress).sealed(layout), obstacle }
}

// Returns false if each of its starting points is too large.
fn Search.run(edit self) -> Bool {
  @frontier = Frontier()
  @budget.renew()
  starts = starting_points(@layout, @plan).filter_map(knobs => @try_knobs(knobs))
  @tangle.starts_tangled = starts.any(start => start.is_tangled)
  for start in starts { @explore(start) }
  @remedy_start()
  for _ in 0..max_rounds {
    if @is_spent() { break }
    point = @frontier.pop_best() else break
    @explore(point)
  }

  not starts.is_empty()
}

// Chooses how the next run goes about the sizes: its tactic, and which fields the plan keeps apart.
// Returns false if neither is new.
fn Search.change_approach(edit self) -> Bool {
  before = (@tangle.tactic, @plan.apart.size)
  tactic = @tangle.next_tactic(@layout, @plan, has_file: @progress.nearest is not none)
  @plan.apart.extend(@tangle.fields_to_keep_apart(@layout, @plan, tactic))
  @tangle = Tangle { tactic }
  if tactic is :each_span { @budget.raise_to(:each_span) }
  (tactic, @plan.apart.size) != before
}

fn Search.is_spent(self) -> Bool { @progress.is_done or @budget.is_spent() }

// A count is tried at its limit first. If that won't do, it can work its way down or up.
fn starting_points(layout: Layout, plan: Plan) -> List<Knobs> {
  knobs = plan.starting_knobs(layout)
  if plan.case is :valid(:value(field, value) | :records(field, value))
      and layout.number(field).role is :count {
    var at_limit = knobs
    at_limit[Knob { kind: :count, field, instance: :on_route }] = value
    return [at_limit, knobs]
  }

  [knobs]
}

// Turns each knob in turn to where it does most good. Tags come last, so that an alternative has
// had its chance before it's replaced.
fn Search.explore(edit self, from: Point) {
  slid = @slide_each(from)
  @frontier.add(slid)
  best = @remedy_slide(from, slid)
  @try_each_tag(best)
}

fn Search.try_with(edit self, take knobs: Knobs, knob: Knob, value: i128) -> Point? {
  plans.set_knob(@layout, edit knobs, knob, value)
  @try_knobs(knobs)
}

// Returns none if the file would be too large.
fn Search.try_knobs(edit self, knobs: Knobs) -> Point? {
  var draft = builder.build(@layout, @plan, knobs) catch too_large {
    @budget.spend(too_large.work)
    return none
  }

  score = Score.of(@layout, @plan, draft, @tangle.tactic.is_inside_out())
  is_nearest = @progress.consider(edit draft)
  @account_for(draft, score, is_nearest)
  Point.of(draft, score)
}

// A draft costs its work, unless it gets somewhere. One that's held back says which sizes did that.
fn Search.account_for(edit self, draft: Draft, score: Score, is_nearest: Bool) {
  @budget.spend_on_draft(draft.work)
  if is_nearest {
    @budget.renew()
    @tangle.hindrance = Hindrance {}
  } else if draft.strain > 0 and would_improve(draft.distance, @progress.nearest) {
    is_less_hindered = @tangle.hindrance.note(score, draft.misfits)

    // Sizes are put right one at a time, so many of them take more work than usual.
    if is_less_hindered and @tangle.tactic.is_inside_out() { @budget.renew() }
  }
}
