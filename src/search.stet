// Looks for a file that has one case and no other fault. The first draft usually does. But a size,
// an offset or padding can't just be set, and a count may overflow a size around it. So the search
// turns the draft's knobs, always going on from the best draft that it hasn't yet explored.
import ./builder
import ./builder/drafts { Draft }
import ./cases { Case }
import ./knobs { Knob, Knobs }
import ./layouts { Alignment, FieldId, Layout }
import ./plans { MaxBytes, Plan, Reach }
import ./reader
import ./search/budgets { Budget }
import ./search/outcomes { Found, Outcome, Progress, would_improve }
import ./search/points { Frontier, Point, Score, is_better }
import ./search/tangles { Hindrance, Tangle }

const max_rounds = 64
const max_values = 64  // of one knob, where they're tried one by one
const max_shared_places = 256
const max_sharing_rounds = 8

pub fn find(
  layout: Layout,
  case: Case,
  max_bytes: MaxBytes,
  reaches: [Reach] = Reach.all,
) -> Outcome {
  claim if result.nearest is some(found) { reader.inspect(layout, found.bytes).shows(found.shown) }
  claim if result.nearest is some(found) { found.bytes.size <= max_bytes }
  claim if result.nearest is some(found) { case.distance_to(found.shown) == found.distance }

  // None of the places that it tries has a nearer file.
  claim every plan in plans.for_case(layout, case, max_bytes, reaches) {
    if follow(layout, plan) returns outcome {
      if confirmed(layout, outcome) returns kept { is_no_worse(result.nearest, kept.nearest) }
    }
  }

  var best = Outcome {}
  all = plans.for_case(layout, case, max_bytes, reaches)
  for at, plan in all {
    invariant every tried in all[..at] {
      is_no_worse(best.nearest, confirmed(layout, follow(layout, tried)).nearest)
    }

    outcome = confirmed(layout, follow(layout, plan))
    if outcome.nearest is some(found) {
      if found.distance == 0 { return outcome }
      if would_improve(found.distance, best.nearest) { best = outcome }
    } else if best == Outcome {} {
      best = outcome
    }
  }

  best
}

// Drops a file in which the reader sees something else than the builder meant.
fn confirmed(layout: Layout, take outcome: Outcome) -> Outcome {
  claim if outcome.nearest is some(found)
      and reader.inspect(layout, found.bytes).shows(found.shown) {
    result.nearest == found
  }

  found = outcome.nearest else return outcome
  findings = reader.inspect(layout, found.bytes)
  if findings.shows(found.shown) { return outcome }
  other = findings.faults.first_where(fault => found.shown != :faulty(fault)) else return Outcome {}
  Outcome { obstacle: :breaks(other.rule(layout)) }
}

type Search {
  layout: read Layout,
  plan: Plan,
  budget: Budget,
  progress: Progress = Progress(),
  frontier: Frontier = Frontier(),
  tangle: Tangle = Tangle {},
}
  claim if @progress.nearest is some(found) { found.bytes.size <= @plan.max_bytes }
  claim if @progress.nearest is some(found) {
    @plan.case.distance_to(found.shown) == found.distance
  }

  // Once a valid file is built, the search always has one that's at least as near.
  claim every method {
    @plan.case == old @plan.case
      and if @plan.case is :valid(_) {
        is_no_worse(@progress.nearest, old @progress.nearest)
          and beats_every_draft(@progress.nearest)
      }
  }

// Whether it's as near as each draft so far that had the case, and nothing in its way.
spec fn beats_every_draft(nearest: Found?) -> Bool {
  every builder.build(_) returned draft {
    if draft.shown is not none and draft.obstacle is none {
      nearest is some(found) and found.distance <= draft.distance
    }
  }
}

spec fn is_no_worse(found: Found?, other: Found?) -> Bool {
  other is none or (found is some(a) and other is some(b) and a.distance <= b.distance)
}

fn follow(layout: Layout, plan: Plan) -> Outcome {
  claim if result.nearest is some(found) { found.bytes.size <= plan.max_bytes }
  claim if result.nearest is some(found) { plan.case.distance_to(found.shown) == found.distance }

  // It gives the nearest of all the valid files that it builds.
  claim if plan.case is :valid(_) { beats_every_draft(result.nearest) }

  budget = Budget(if plan.reach is :narrow { :narrow_reach } else { :further_reach })
  var search = Search { layout, plan, budget }
  has_room = search.run()
  while has_room and not search.progress.is_done and search.change_approach() { _ = search.run() }

  obstacle = if has_room { search.progress.obstacle() } else { :too_large }
  Outcome { nearest: (take search.progress).sealed(layout), obstacle }
}

// Returns false if each of its starting points is too large.
fn Search.run(edit self) -> Bool {
  @frontier = Frontier()
  @budget.renew()
  starts = starting_points(@layout, @plan).filter_map(knobs => @try_knobs(knobs))
  @tangle.starts_tangled = starts.any(start => start.is_tangled)
  for start in starts { @explore(start) }
  if @frontier.best() is some(best) and best.score.strain > 0 { @try_each_shared_place(best) }
  for _ in 0..max_rounds {
    if @is_spent() { break }
    point = @frontier.pop_best() else break
    @explore(point)
  }

  not starts.is_empty()
}

// Chooses how the next run goes about the sizes: its tactic, and which fields the plan keeps apart.
// Returns false if neither is new.
fn Search.change_approach(edit self) -> Bool {
  before = (@tangle.tactic, @plan.apart.size)
  tactic = @tangle.next_tactic(@layout, @plan, has_file: @progress.nearest is not none)
  @plan.apart.extend(@tangle.fields_to_keep_apart(@layout, @plan, tactic))
  @tangle = Tangle { tactic }
  if tactic is :each_span { @budget.raise_to(:each_span) }
  (tactic, @plan.apart.size) != before
}

fn Search.is_spent(self) -> Bool { @progress.is_done or @budget.is_spent() }

// A count is tried at its limit first. If that won't do, it can work its way down or up.
fn starting_points(layout: Layout, plan: Plan) -> List<Knobs> {
  knobs = plan.starting_knobs(layout)
  if plan.case is :valid(:value(field, value) | :records(field, value))
      and layout.number(field).role is :count {
    var at_limit = knobs
    at_limit[Knob { kind: :count, field, instance: :on_route }] = value
    return [at_limit, knobs]
  }

  [knobs]
}

// Turns each knob in turn to where it does most good. Tags come last, and the innermost first, so
// that an alternative has had its chance before it's replaced.
fn Search.explore(edit self, from: Point) {
  var point = @slide_each(from)
  @frontier.add(point)
  if @tangle.tactic is :each_span { point = @try_each_span(point) }
  if @plan.sought_padding(@layout) is some(alignment) { @try_each_count(from, alignment) }
  if @plan.case is :valid(:shared(part)) and not @plan.is_arranged { @try_each_start(point, part) }
  for knob in point.knobs.keys().reversed() {
    if @progress.is_done { return }
    :tag(choice) = @layout.number(knob.field).role else continue
    point = @best_alternative(point, knob, @plan.tags_for(@layout, choice, knob.instance))
  }
}

fn Search.slide_each(edit self, from: Point) -> Point {
  var point = from
  for knob, _ in from.knobs {
    if not knob.kind.is_amount() { continue }
    for direction in [1, -1] { point = @slide(point, knob, direction) }
  }

  point
}

// Several sizes may have to change their spans together, and be worse off until they all have. So
// these points wait in a queue of their own, where small changes to a better one can't crowd them
// out.
fn Search.try_each_span(edit self, take from: Point) -> Point {
  var best = from, queue = Heap<Point>()
  queue.push(from, is_better)
  for _ in 0..max_rounds {
    point = queue.pop(is_better) else break
    if is_better(point, best) { best = point }
    for other in @with_other_spans(point) {
      @frontier.add(other)
      queue.push(other, is_better)
    }
  }

  best
}

// Has one size head for another span, and the other knobs follow, in each way that's new.
fn Search.with_other_spans(edit self, from: Point) -> List<Point> {
  var points = List<Point>()
  for knob, _ in from.knobs {
    if knob.kind is not :span { continue }
    for at, span in @layout.number(knob.field).allowed.spans.first_items(max_values) {
      if @is_spent() or span.low > @plan.max_bytes { break }
      start = @try_with(from.knobs, knob, at + 1) else continue
      headings = start.knobs.filter((each, _) => not each.kind.is_amount())
      if not @tangle.headings_tried.put(headings.values()) { continue }

      // An array may only have room to grow once a later one has shrunk.
      points.push(@slide_each(@slide_each(start)))
    }
  }

  points
}

// Padding comes and goes as a count grows, so a slide can step over the count that it needs, or
// drop an item whose own count would have given it.
fn Search.try_each_count(edit self, from: Point, alignment: Alignment) {
  for knob, _ in from.knobs {
    if knob.kind is not :count { continue }
    if @is_spent() { break }
    allowed = @layout.number(knob.field).allowed
    _ = @best_alternative(from, knob, allowed.first_of_each_span(i128(alignment) + 1, max_values))
  }
}

// Whether shared bytes suit both parts says nothing of the next place, so there's no sliding to
// one.
fn Search.try_each_start(edit self, from: Point, part: FieldId) {
  knob = Knob { kind: :steps_back, field: @layout.pointer(part).offset, instance: :on_route }
  var steps_back = 0
  while not @is_spent() {
    point = @try_with(from.knobs, knob, steps_back) else return
    if point.score.lacks_case { return }
    steps_back += 1
  }
}

// The same goes for each arranged part that shares bytes. One may have to make way for another, so
// this goes on from the best few points, even if they're no better.
fn Search.try_each_shared_place(edit self, take from: Point) {
  var queue = Heap<Point>(), tried = Set<List<i128>>()
  queue.push(from, is_better)
  for _ in 0..max_sharing_rounds {
    point = queue.pop(is_better) else break
    @frontier.add(point)
    if point.score.strain == 0 { break }
    for knob in point.knobs.keys().filter(each => point.sharers.has(each.field)) {
      for other in @with_other_places(point, knob, edit tried) { queue.push(other, is_better) }
    }
  }
}

fn Search.with_other_places(
  edit self,
  from: Point,
  knob: Knob,
  edit tried: Set<List<i128>>,
) -> List<Point> {
  var points = List<Point>()
  others = from.knobs.map((each, value) => if each == knob { i128(-1) } else { value })
  if not tried.put(others) { return points }
  @budget.renew()
  while not @is_spent() and points.size < max_shared_places {
    point = @try_with(from.knobs, knob, points.size) else break
    if point.score.lacks_case or not point.sharers.has(knob.field) { break }
    points.push(point)
  }

  points
}

fn Search.best_alternative(edit self, take from: Point, knob: Knob, values: [i128]) -> Point {
  var best = from
  for value in values {
    point = @try_with(from.knobs, knob, value) else {
      @note_no_room(from, knob)
      continue
    }

    has_new_knob = point.knobs.any((other, _) => not from.knobs.has(other))
    if has_new_knob or point.score != from.score { @frontier.add(point) }
    if is_better(point, best) { best = point }
  }

  best
}

// Doubles the step while that helps, and then halves it to close in.
fn Search.slide(edit self, take from: Point, knob: Knob, direction: i128) -> Point {
  var best = from, step = direction, has_moved = false, is_next_too_large = false
  while not @progress.is_done {
    value = @turned(best, knob, step) else break
    point = @try_with(best.knobs, knob, value) else {
      is_next_too_large = true
      if has_moved { @progress.note_outgrown(@plan) }
      break
    }

    if is_better(point, best) {
      (best, has_moved) = (point, true)
    } else if is_better(best, point) {
      // A step back may let another knob land exactly, as when items of 5 and 3 bytes have to
      // make 11.
      if not has_moved { @frontier.add(point) }
      break
    } else {
      if @may_lead_to_fault(point, knob) { @frontier.add(point) }
      if step.abs() >= @layout.largest_alignment() {
        break  // Padding could hide the effect of a smaller step.
      }
    }

    step *= 2
  }

  while has_moved and step.abs() > 1 and not @progress.is_done {
    step /= 2
    for signed_step in [step, -step] {
      value = @turned(best, knob, signed_step) else continue
      point = @try_with(best.knobs, knob, value) else continue
      if is_better(point, best) {
        best = point
        break
      }

      // A shorter step fits and does harm, so something else is in the way first.
      if signed_step == step and is_better(best, point) { is_next_too_large = false }
    }
  }

  if is_next_too_large { @note_no_room(best, knob) }
  best
}

// More bytes may leave a checksum as it was, as an item that's all zeros does. It's still worth
// going on from there, since that item has knobs of its own.
fn Search.may_lead_to_fault(self, point: Point, knob: Knob) -> Bool {
  point.score.lacks_case
    and @plan.case is :faulty(:checksum(id, _))
    and @layout.can_grow(@layout.checksums[id].extent, knob.field)
}

// The knob has no room to turn from this point. That's only to blame if the point is a valid file,
// and the knob could have raised its number toward the limit.
fn Search.note_no_room(edit self, point: Point, knob: Knob) {
  if point.score.lacks_case or point.score.strain > 0 { return }
  :valid(:value(field, limit) | :records(field, limit)) = @plan.case else return
  some(:valid(:value(_, reached) | :records(_, reached))) = @progress.nearest?.shown else return
  has_bearing = match @layout.number(field).role {
    :size(extent) => @layout.can_grow(extent, knob.field)
    else => knob.field == field and knob.instance is :on_route
  }

  if reached < limit and has_bearing { @progress.note_out_of_room() }
}

// Returns the knob's value after a step, or none if it's already at that end of its values.
fn Search.turned(self, point: Point, knob: Knob, step: i128) -> i128? {
  current = try point.knobs.get(knob)
  number = @layout.number(knob.field)
  value = if knob.kind is not :count {
    max(current + step, 0)
  } else if step > 0 {
    number.allowed.at_least(current + step) else number.allowed.highest()
  } else {
    number.allowed.at_most(current + step) else number.allowed.lowest()
  }

  if value == current { none } else { value }
}

fn Search.try_with(edit self, take knobs: Knobs, knob: Knob, value: i128) -> Point? {
  plans.set_knob(@layout, edit knobs, knob, value)
  @try_knobs(knobs)
}

// Returns none if the file would be too large.
fn Search.try_knobs(edit self, knobs: Knobs) -> Point? {
  var draft = builder.build(@layout, @plan, knobs) catch too_large {
    @budget.spend(too_large.work)
    return none
  }

  score = Score.of(@layout, @plan, draft, @tangle.tactic.is_inside_out())
  is_nearest = @progress.consider(edit draft)
  @account_for(draft, score, is_nearest)
  Point.of(draft, score)
}

// A draft costs its work, unless it gets somewhere. One that's held back says which sizes did that.
fn Search.account_for(edit self, draft: Draft, score: Score, is_nearest: Bool) {
  @budget.spend_on_draft(draft.work)
  if is_nearest {
    @budget.renew()
    @tangle.hindrance = Hindrance {}
  } else if draft.strain > 0 and would_improve(draft.distance, @progress.nearest) {
    is_less_hindered = @tangle.hindrance.note(score, draft.misfits)

    // Sizes are put right one at a time, so many of them take more work than usual.
    if is_less_hindered and @tangle.tactic.is_inside_out() { @budget.renew() }
  }
}
