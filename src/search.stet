// Looks for a file that has one case and no other fault. The first draft usually does. But a size,
// an offset or padding can't just be set, and a count may overflow a size around it. So the search
// turns the draft's knobs, always going on from the best draft that it hasn't yet explored.
import ./builder
import ./builder/drafts { Draft }
import ./cases { Case }
import ./knobs { Knob, Knobs }
import ./layouts { Alignment, FieldId, Layout }
import ./plans { MaxBytes, Plan, Reach }
import ./reader
import ./search/budgets { Budget }
import ./search/outcomes { Found, Outcome, Progress, would_improve }

const max_rounds = 64
const max_values = 64  // of one knob, where they're tried one by one
const max_shared_places = 256
const max_sharing_rounds = 8

pub fn find(
  layout: Layout,
  case: Case,
  max_bytes: MaxBytes,
  reaches: [Reach] = Reach.all,
) -> Outcome {
  claim if result.nearest is some(found) { reader.inspect(layout, found.bytes).shows(found.shown) }
  claim if result.nearest is some(found) { found.bytes.size <= max_bytes }
  claim if result.nearest is some(found) { case.distance_to(found.shown) == found.distance }

  // None of the places that it tries has a nearer file.
  claim every plan in plans.for_case(layout, case, max_bytes, reaches) {
    if follow(layout, plan) returns outcome {
      if confirmed(layout, outcome) returns kept { is_no_worse(result.nearest, kept.nearest) }
    }
  }

  var best = Outcome {}
  all = plans.for_case(layout, case, max_bytes, reaches)
  for at, plan in all {
    invariant every tried in all[..at] {
      is_no_worse(best.nearest, confirmed(layout, follow(layout, tried)).nearest)
    }

    outcome = confirmed(layout, follow(layout, plan))
    if outcome.nearest is some(found) {
      if found.distance == 0 { return outcome }
      if would_improve(found.distance, best.nearest) { best = outcome }
    } else if best == Outcome {} {
      best = outcome
    }
  }

  best
}

// Drops a file in which the reader sees something else than the builder meant.
fn confirmed(layout: Layout, take outcome: Outcome) -> Outcome {
  claim if outcome.nearest is some(found)
      and reader.inspect(layout, found.bytes).shows(found.shown) {
    result.nearest == found
  }

  found = outcome.nearest else return outcome
  findings = reader.inspect(layout, found.bytes)
  if findings.shows(found.shown) { return outcome }
  other = findings.faults.first_where(fault => found.shown != :faulty(fault)) else return Outcome {}
  Outcome { obstacle: :breaks(other.rule(layout)) }
}

// Lower is better, and earlier fields count for more.
type Score {
  lacks_case: Bool,
  inner_strain: (Int, i128),
  strain: i128,
  distance: i128,
  // An item may leave padding as it was, and yet bring knobs that change it. This counts them down.
  opening: Int,
}

Score is Ordered

type Point {
  score: Score,
  knobs: Knobs,
  is_tangled: Bool,  // It has strain of several ranks.
  sharers: Set<FieldId>,
}

// The sizes that were out of range in the best strained drafts that would have been nearer.
type Hindrance { score: Score? = none, misfits: Set<FieldId> = Set() }

fn Hindrance.note(edit self, score: Score, misfits: Set<FieldId>) {
  if @score is some(best) and best < score { return }
  if @score != score { self = Hindrance { score } }
  @misfits.add_all(misfits)
}

type Search {
  layout: read Layout,
  plan: Plan,
  budget: Budget,
  progress: Progress = Progress(),
  frontier: Heap<Point> = Heap(),
  visited: Set<List<i128>> = Set(),
  headings_tried: Set<List<i128>> = Set(),  // the spans that sizes have headed for, with the tags
  hindrance: Hindrance = Hindrance {},
  starts_tangled: Bool = false,
  // It gets inner sizes right first, whatever that does to outer ones.
  is_inside_out: Bool = false,
  // This waits too, since a span that's near but out of reach can draw the whole search to it.
  tries_each_span: Bool = false,
}
  claim if @progress.nearest is some(found) { found.bytes.size <= @plan.max_bytes }
  claim if @progress.nearest is some(found) {
    @plan.case.distance_to(found.shown) == found.distance
  }

  // Once a valid file is built, the search always has one that's at least as near.
  claim every method {
    @plan.case == old @plan.case
      and if @plan.case is :valid(_) {
        is_no_worse(@progress.nearest, old @progress.nearest)
          and beats_every_draft(@progress.nearest)
      }
  }

// Whether it's as near as each draft so far that had the case, and nothing in its way.
spec fn beats_every_draft(nearest: Found?) -> Bool {
  every builder.build(_) returned draft {
    if draft.shown is not none and draft.obstacle is none {
      nearest is some(found) and found.distance <= draft.distance
    }
  }
}

spec fn is_no_worse(found: Found?, other: Found?) -> Bool {
  other is none or (found is some(a) and other is some(b) and a.distance <= b.distance)
}

fn follow(layout: Layout, plan: Plan) -> Outcome {
  claim if result.nearest is some(found) { found.bytes.size <= plan.max_bytes }
  claim if result.nearest is some(found) { plan.case.distance_to(found.shown) == found.distance }

  // It gives the nearest of all the valid files that it builds.
  claim if plan.case is :valid(_) { beats_every_draft(result.nearest) }

  budget = Budget(if plan.reach is :narrow { :narrow_reach } else { :further_reach })
  var search = Search { layout, plan, budget }
  has_room = search.run()
  while has_room and not search.progress.is_done and search.untangle_sizes() { _ = search.run() }

  obstacle = if has_room { search.progress.obstacle() } else { :too_large }
  Outcome { nearest: (take search.progress).sealed(layout), obstacle }
}

// Returns false if each of its starting points is too large.
fn Search.run(edit self) -> Bool {
  (@frontier, @visited, @headings_tried) = (Heap(), Set(), Set())
  @budget.renew()
  starts = starting_points(@layout, @plan).filter_map(knobs => @try_knobs(knobs))
  @starts_tangled = starts.any(start => start.is_tangled)
  for start in starts { @explore(start) }
  if @frontier.peek() is some(best) and best.score.strain > 0 { @try_each_shared_place(best) }
  for _ in 0..max_rounds {
    if @is_spent() { break }
    point = @frontier.pop(is_better) else break
    @explore(point)
  }

  not starts.is_empty()
}

// Sizes can hold each other out of range: by sharing the knobs of a record that they both use, or
// when one has grown too far to satisfy a size around them. The remedies cost time, so they wait
// until the search has fallen short. Returns whether it has a new one to run with.
fn Search.untangle_sizes(edit self) -> Bool {
  misfits = replace(edit @hindrance, Hindrance {}).misfits
  before = (@plan.apart.size, @is_inside_out, @tries_each_span)
  @tries_each_span = @plan.reach is not :narrow and @layout.has_listed_size()
  if @progress.nearest is none and @starts_tangled and not misfits.is_empty() {
    @is_inside_out = true
  }

  if @tries_each_span {
    @is_inside_out = true
    @budget.raise_to(:each_span)
  }

  var sizes = misfits.keys()
  if @is_inside_out {
    sizes += misfits.keys().flat_map(size => @layout.sizes_just_inside(size))
  }

  for size in sizes {
    // A field on the route has knobs of its own already.
    @plan.apart.extend(plans.sharing_fields(@layout, size).filter(id => not @plan.route.has(id)))
  }

  (@plan.apart.size, @is_inside_out, @tries_each_span) != before
}

fn Search.is_spent(self) -> Bool { @progress.is_done or @budget.is_spent() }

fn is_better(a: Point, b: Point) -> Bool { a.score < b.score }

// A count is tried at its limit first. If that won't do, it can work its way down or up.
fn starting_points(layout: Layout, plan: Plan) -> List<Knobs> {
  knobs = plan.starting_knobs(layout)
  if plan.case is :valid(:value(field, value) | :records(field, value))
      and layout.number(field).role is :count {
    var at_limit = knobs
    at_limit[Knob { kind: :count, field, instance: :on_route }] = value
    return [at_limit, knobs]
  }

  [knobs]
}

fn Search.remember(edit self, point: Point) {
  if @visited.put(point.knobs.values()) { @frontier.push(point, is_better) }
}

// Turns each knob in turn to where it does most good. Tags come last, and the innermost first, so
// that an alternative has had its chance before it's replaced.
fn Search.explore(edit self, from: Point) {
  var point = @slide_each(from)
  @remember(point)
  if @tries_each_span { point = @try_each_span(point) }
  if @plan.sought_padding(@layout) is some(alignment) { @try_each_count(from, alignment) }
  if @plan.case is :valid(:shared(part)) and not @plan.is_arranged { @try_each_start(point, part) }
  for knob in point.knobs.keys().reversed() {
    if @progress.is_done { return }
    :tag(choice) = @layout.number(knob.field).role else continue
    point = @best_alternative(point, knob, @plan.tags_for(@layout, choice, knob.instance))
  }
}

fn Search.slide_each(edit self, from: Point) -> Point {
  var point = from
  for knob, _ in from.knobs {
    if not knob.kind.is_amount() { continue }
    for direction in [1, -1] { point = @slide(point, knob, direction) }
  }

  point
}

// Several sizes may have to change their spans together, and be worse off until they all have. So
// these points wait in a queue of their own, where small changes to a better one can't crowd them
// out.
fn Search.try_each_span(edit self, take from: Point) -> Point {
  var best = from, queue = Heap<Point>()
  queue.push(from, is_better)
  for _ in 0..max_rounds {
    point = queue.pop(is_better) else break
    if is_better(point, best) { best = point }
    for other in @with_other_spans(point) {
      @remember(other)
      queue.push(other, is_better)
    }
  }

  best
}

// Has one size head for another span, and the other knobs follow, in each way that's new.
fn Search.with_other_spans(edit self, from: Point) -> List<Point> {
  var points = List<Point>()
  for knob, _ in from.knobs {
    if knob.kind is not :span { continue }
    for at, span in @layout.number(knob.field).allowed.spans.first_items(max_values) {
      if @is_spent() or span.low > @plan.max_bytes { break }
      start = @try_with(from.knobs, knob, at + 1) else continue
      headings = start.knobs.filter((each, _) => not each.kind.is_amount())
      if not @headings_tried.put(headings.values()) { continue }

      // An array may only have room to grow once a later one has shrunk.
      points.push(@slide_each(@slide_each(start)))
    }
  }

  points
}

// Padding comes and goes as a count grows, so a slide can step over the count that it needs, or
// drop an item whose own count would have given it.
fn Search.try_each_count(edit self, from: Point, alignment: Alignment) {
  for knob, _ in from.knobs {
    if knob.kind is not :count { continue }
    if @is_spent() { break }
    allowed = @layout.number(knob.field).allowed
    _ = @best_alternative(from, knob, allowed.first_of_each_span(i128(alignment) + 1, max_values))
  }
}

// Whether shared bytes suit both parts says nothing of the next place, so there's no sliding to
// one.
fn Search.try_each_start(edit self, from: Point, part: FieldId) {
  knob = Knob { kind: :steps_back, field: @layout.pointer(part).offset, instance: :on_route }
  var steps_back = 0
  while not @is_spent() {
    point = @try_with(from.knobs, knob, steps_back) else return
    if point.score.lacks_case { return }
    steps_back += 1
  }
}

// The same goes for each arranged part that shares bytes. One may have to make way for another, so
// this goes on from the best few points, even if they're no better.
fn Search.try_each_shared_place(edit self, take from: Point) {
  var queue = Heap<Point>(), tried = Set<List<i128>>()
  queue.push(from, is_better)
  for _ in 0..max_sharing_rounds {
    point = queue.pop(is_better) else break
    @remember(point)
    if point.score.strain == 0 { break }
    for knob in point.knobs.keys().filter(each => point.sharers.has(each.field)) {
      for other in @with_other_places(point, knob, edit tried) { queue.push(other, is_better) }
    }
  }
}

fn Search.with_other_places(
  edit self,
  from: Point,
  knob: Knob,
  edit tried: Set<List<i128>>,
) -> List<Point> {
  var points = List<Point>()
  others = from.knobs.map((each, value) => if each == knob { i128(-1) } else { value })
  if not tried.put(others) { return points }
  @budget.renew()
  while not @is_spent() and points.size < max_shared_places {
    point = @try_with(from.knobs, knob, points.size) else break
    if point.score.lacks_case or not point.sharers.has(knob.field) { break }
    points.push(point)
  }

  points
}

fn Search.best_alternative(edit self, take from: Point, knob: Knob, values: [i128]) -> Point {
  var best = from
  for value in values {
    point = @try_with(from.knobs, knob, value) else {
      @note_no_room(from, knob)
      continue
    }

    has_new_knob = point.knobs.any((other, _) => not from.knobs.has(other))
    if has_new_knob or point.score != from.score { @remember(point) }
    if is_better(point, best) { best = point }
  }

  best
}

// Doubles the step while that helps, and then halves it to close in.
fn Search.slide(edit self, take from: Point, knob: Knob, direction: i128) -> Point {
  var best = from, step = direction, has_moved = false, is_next_too_large = false
  while not @progress.is_done {
    value = @turned(best, knob, step) else break
    point = @try_with(best.knobs, knob, value) else {
      is_next_too_large = true
      if has_moved { @progress.note_outgrown(@plan) }
      break
    }

    if is_better(point, best) {
      (best, has_moved) = (point, true)
    } else if is_better(best, point) {
      // A step back may let another knob land exactly, as when items of 5 and 3 bytes have to
      // make 11.
      if not has_moved { @remember(point) }
      break
    } else {
      if @may_lead_to_fault(point, knob) { @remember(point) }
      if step.abs() >= @layout.largest_alignment() {
        break  // Padding could hide the effect of a smaller step.
      }
    }

    step *= 2
  }

  while has_moved and step.abs() > 1 and not @progress.is_done {
    step /= 2
    for signed_step in [step, -step] {
      value = @turned(best, knob, signed_step) else continue
      point = @try_with(best.knobs, knob, value) else continue
      if is_better(point, best) {
        best = point
        break
      }

      // A shorter step fits and does harm, so something else is in the way first.
      if signed_step == step and is_better(best, point) { is_next_too_large = false }
    }
  }

  if is_next_too_large { @note_no_room(best, knob) }
  best
}

// More bytes may leave a checksum as it was, as an item that's all zeros does. It's still worth
// going on from there, since that item has knobs of its own.
fn Search.may_lead_to_fault(self, point: Point, knob: Knob) -> Bool {
  point.score.lacks_case
    and @plan.case is :faulty(:checksum(id, _))
    and @layout.can_grow(@layout.checksums[id].extent, knob.field)
}

// The knob has no room to turn from this point. That's only to blame if the point is a valid file,
// and the knob could have raised its number toward the limit.
fn Search.note_no_room(edit self, point: Point, knob: Knob) {
  if point.score.lacks_case or point.score.strain > 0 { return }
  :valid(:value(field, limit) | :records(field, limit)) = @plan.case else return
  some(:valid(:value(_, reached) | :records(_, reached))) = @progress.nearest?.shown else return
  has_bearing = match @layout.number(field).role {
    :size(extent) => @layout.can_grow(extent, knob.field)
    else => knob.field == field and knob.instance is :on_route
  }

  if reached < limit and has_bearing { @progress.note_out_of_room() }
}

// Returns the knob's value after a step, or none if it's already at that end of its values.
fn Search.turned(self, point: Point, knob: Knob, step: i128) -> i128? {
  current = try point.knobs.get(knob)
  number = @layout.number(knob.field)
  value = if knob.kind is not :count {
    max(current + step, 0)
  } else if step > 0 {
    number.allowed.at_least(current + step) else number.allowed.highest()
  } else {
    number.allowed.at_most(current + step) else number.allowed.lowest()
  }

  if value == current { none } else { value }
}

fn Search.try_with(edit self, take knobs: Knobs, knob: Knob, value: i128) -> Point? {
  plans.set_knob(@layout, edit knobs, knob, value)
  @try_knobs(knobs)
}

// Returns none if the file would be too large.
fn Search.try_knobs(edit self, knobs: Knobs) -> Point? {
  var draft = builder.build(@layout, @plan, knobs) catch too_large {
    @budget.spend(too_large.work)
    return none
  }

  @budget.spend_on_draft(draft.work)
  if @progress.consider(edit draft) {
    @budget.renew()
    @hindrance = Hindrance {}
  }

  // Getting rid of strain may mean moving away from the plan's number, so that isn't held against
  // it.
  distance = if draft.strain == 0 { @way_to_go(draft) } else { 0 }
  opening = if @plan.sought_padding(@layout) is none { 0 } else { -draft.knobs.size }
  inner_strain: (Int, i128) = match draft.inner_strain {
    some(inner) if @is_inside_out => (-inner.rank, inner.amount)
    else => (Int.min_value(), 0)
  }

  score = Score {
    lacks_case: draft.shown is none,
    inner_strain,
    strain: draft.strain,
    distance,
    opening,
  }

  if draft.strain > 0 and would_improve(draft.distance, @progress.nearest) {
    // Sizes are put right one at a time, so many of them take more work than usual.
    if @is_inside_out and @hindrance.score is some(best) and score < best { @budget.renew() }
    @hindrance.note(score, draft.misfits)
  }

  is_tangled = (draft.inner_strain?.amount else 0) < draft.strain
  Point { score, knobs: draft.knobs, is_tangled, sharers: draft.sharers }
}

// The most padding comes just after none, so the way there is to use up what padding there is.
fn Search.way_to_go(self, draft: Draft) -> i128 {
  if @plan.sought_padding(@layout) is some(alignment)
      and (@plan.case, draft.shown)
        is (:valid(:padding(_, wanted)), some(:valid(:padding(_, size)))) {
    return (size - wanted).floor_mod(alignment)
  }

  draft.distance
}
