// Moves for the cases that sliding can't reach, since a step toward them doesn't look any better.
part of search

const max_values = 64  // of one knob, where they're tried one by one
const max_shared_places = 256
const max_sharing_rounds = 8

// This comes once in a run, after its starting points have been explored.
fn Search.remedy_start(edit self) {
  best = @frontier.best() else return
  if best.score.strain > 0 and not best.sharers.is_empty() { @try_each_shared_place(best) }
}

// This comes each time that the knobs have slid from a point. Returns the one to go on from.
fn Search.remedy_slide(edit self, from: Point, take slid: Point) -> Point {
  best = if @tangle.tactic is :each_span { @try_each_span(slid) } else { slid }
  if @plan.sought_padding(@layout) is some(alignment) { @try_each_count(from, alignment) }
  if @plan.case is :valid(:shared(part)) and not @plan.is_arranged { @try_each_start(best, part) }
  best
}

// Several knobs may have to change together, and be worse off until they all have. So this goes on
// from the best points of a queue of its own, where small changes to a better one can't crowd them
// out. `next_points` returns none to stop it. Returns the best point that it went on from.
fn detour(take from: Point, rounds: Int, next_points: fn(Point) -> List<Point>?) -> Point {
  var best = from, queue = Heap<Point>()
  queue.push(from, is_better)
  for _ in 0..rounds {
    point = queue.pop(is_better) else break
    others = next_points(point) else break
    if is_better(point, best) { best = point }
    for other in take others { queue.push(other, is_better) }
  }

  best
}

// Several sizes may have to change their spans together.
fn Search.try_each_span(edit self, take from: Point) -> Point {
  detour(from, max_rounds, point => {
    others = @with_other_spans(point)
    for other in others { @frontier.add(other) }
    others
  })
}

// Has one size head for another span, and the other knobs follow, in each way that's new.
fn Search.with_other_spans(edit self, from: Point) -> List<Point> {
  var points = List<Point>()
  for knob, _ in from.knobs {
    if knob.kind is not :span { continue }
    for at, span in @layout.number(knob.field).allowed.spans.first_items(max_values) {
      if @is_spent() or span.low > @plan.max_bytes { break }
      start = @try_with(from.knobs, knob, at + 1) else continue
      headings = start.knobs.filter((each, _) => not each.kind.is_amount())
      if not @tangle.headings_tried.put(headings.values()) { continue }

      // An array may only have room to grow once a later one has shrunk.
      points.push(@slide_each(@slide_each(start)))
    }
  }

  points
}

// Padding comes and goes as a count grows, so a slide can step over the count that it needs, or
// drop an item whose own count would have given it.
fn Search.try_each_count(edit self, from: Point, alignment: Alignment) {
  for knob, _ in from.knobs {
    if knob.kind is not :count { continue }
    if @is_spent() { break }
    allowed = @layout.number(knob.field).allowed
    _ = @best_alternative(from, knob, allowed.first_of_each_span(i128(alignment) + 1, max_values))
  }
}

// Whether shared bytes suit both parts says nothing of the next place, so there's no sliding to
// one.
fn Search.try_each_start(edit self, from: Point, part: FieldId) {
  knob = Knob { kind: :steps_back, field: @layout.pointer(part).offset, instance: :on_route }
  var steps_back = 0
  while not @is_spent() {
    point = @try_with(from.knobs, knob, steps_back) else return
    if point.score.lacks_case { return }
    steps_back += 1
  }
}

// Tries the places of each arranged part that shares bytes. One may have to make way for another.
fn Search.try_each_shared_place(edit self, take from: Point) {
  var tried = Set<List<i128>>()
  _ = detour(from, max_sharing_rounds, point => {
    @frontier.add(point)
    if point.score.strain == 0 { return none }
    var others = List<Point>()
    for knob, _ in point.knobs {
      if point.sharers.has(knob.field) and tried.put(values_around(point, knob)) {
        others.append(@with_other_places(point, knob))
      }
    }

    others
  })
}

const every_place: i128 = -1  // No part skips this many places.

// Points that only differ in this knob lead to the same places, so they get the same list here.
fn values_around(point: Point, knob: Knob) -> List<i128> {
  point.knobs.map((each, value) => if each == knob { every_place } else { value })
}

fn Search.with_other_places(edit self, from: Point, knob: Knob) -> List<Point> {
  var points = List<Point>()
  @budget.renew()
  while not @is_spent() and points.size < max_shared_places {
    point = @try_with(from.knobs, knob, points.size) else break
    if point.score.lacks_case or not point.sharers.has(knob.field) { break }
    points.push(point)
  }

  points
}
