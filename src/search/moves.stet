// How every search turns a knob: it slides an amount, and tries each value of a tag.
part of search

fn Search.slide_each(edit self, from: Point) -> Point {
  var point = from
  for knob, _ in from.knobs {
    if not knob.kind.is_amount() { continue }
    for direction in [1, -1] { point = @slide(point, knob, direction) }
  }

  point
}

// Doubles the step while that helps, and then halves it to close in.
fn Search.slide(edit self, take from: Point, knob: Knob, direction: i128) -> Point {
  var best = from, step = direction, has_moved = false, is_next_too_large = false
  while not @progress.is_done {
    value = @turned(best, knob, step) else break
    point = @try_with(best.knobs, knob, value) else {
      is_next_too_large = true
      if has_moved { @progress.note_outgrown(@plan) }
      break
    }

    if is_better(point, best) {
      (best, has_moved) = (point, true)
    } else if is_better(best, point) {
      // A step back may let another knob land exactly, as when items of 5 and 3 bytes have to
      // make 11.
      if not has_moved { @frontier.add(point) }
      break
    } else {
      if @may_lead_to_fault(point, knob) { @frontier.add(point) }
      if step.abs() >= @layout.largest_alignment() {
        break  // Padding could hide the effect of a smaller step.
      }
    }

    step *= 2
  }

  while has_moved and step.abs() > 1 and not @progress.is_done {
    step /= 2
    for signed_step in [step, -step] {
      value = @turned(best, knob, signed_step) else continue
      point = @try_with(best.knobs, knob, value) else continue
      if is_better(point, best) {
        best = point
        break
      }

      // A shorter step fits and does harm, so something else is in the way first.
      if signed_step == step and is_better(best, point) { is_next_too_large = false }
    }
  }

  if is_next_too_large { @note_no_room(best, knob) }
  best
}

// Returns the knob's value after a step, or none if it's already at that end of its values.
fn Search.turned(self, point: Point, knob: Knob, step: i128) -> i128? {
  current = try point.knobs.get(knob)
  number = @layout.number(knob.field)
  value = if knob.kind is not :count {
    max(current + step, 0)
  } else if step > 0 {
    number.allowed.at_least(current + step) else number.allowed.highest()
  } else {
    number.allowed.at_most(current + step) else number.allowed.lowest()
  }

  if value == current { none } else { value }
}

// More bytes may leave a checksum as it was, as an item that's all zeros does. It's still worth
// going on from there, since that item has knobs of its own.
fn Search.may_lead_to_fault(self, point: Point, knob: Knob) -> Bool {
  point.score.lacks_case
    and @plan.case is :faulty(:checksum(id, _))
    and @layout.can_grow(@layout.checksums[id].extent, knob.field)
}

// The innermost tags come first.
fn Search.try_each_tag(edit self, take from: Point) {
  var point = from
  for knob in point.knobs.keys().reversed() {
    if @progress.is_done { return }
    :tag(choice) = @layout.number(knob.field).role else continue
    point = @best_alternative(point, knob, @plan.tags_for(@layout, choice, knob.instance))
  }
}

fn Search.best_alternative(edit self, take from: Point, knob: Knob, values: [i128]) -> Point {
  var best = from
  for value in values {
    point = @try_with(from.knobs, knob, value) else {
      @note_no_room(from, knob)
      continue
    }

    has_new_knob = point.knobs.any((other, _) => not from.knobs.has(other))
    if has_new_knob or point.score != from.score { @frontier.add(point) }
    if is_better(point, best) { best = point }
  }

  best
}

// The knob has no room to turn from this point. That's only to blame if the point is a valid file,
// and the knob could have raised its number toward the limit.
fn Search.note_no_room(edit self, point: Point, knob: Knob) {
  if point.score.lacks_case or point.score.strain > 0 { return }
  :valid(:value(field, limit) | :records(field, limit)) = @plan.case else return
  some(:valid(:value(_, reached) | :records(_, reached))) = @progress.nearest?.shown else return
  has_bearing = match @layout.number(field).role {
    :size(extent) => @layout.can_grow(extent, knob.field)
    else => knob.field == field and knob.instance is :on_route
  }

  if reached < limit and has_bearing { @progress.note_out_of_room() }
}
