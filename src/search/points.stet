// A point is what the search remembers of a draft: its knobs, and how good it was.
import ../builder/drafts { Draft }
import ../knobs { Knobs }
import ../layouts { Alignment, FieldId, Layout }
import ../plans { Plan }

// Lower is better, and earlier fields count for more.
pub data Score {
  lacks_case: Bool,
  inner_strain: (Int, i128),
  strain: i128,
  distance: i128,
  // An item may leave padding as it was, and yet bring knobs that change it. This counts them down.
  opening: Int,
}

Score is Ordered

pub data Point {
  score: Score,
  knobs: Knobs,
  is_tangled: Bool,       // It has strain of several ranks.
  sharers: Set<FieldId>,  // the offsets of its arranged parts that share bytes
}

pub fn is_better(a: Point, b: Point) -> Bool { a.score < b.score }

// If `is_inside_out`, the strain of the innermost sizes counts for more than all the rest.
pub fn Score.of(layout: Layout, plan: Plan, draft: Draft, is_inside_out: Bool) -> Score {
  padding = plan.sought_padding(layout)
  Score {
    lacks_case: draft.shown is none,
    inner_strain: match draft.inner_strain {
      some(inner) if is_inside_out => (-inner.rank, inner.amount)
      else => (Int.min_value(), 0)
    },
    strain: draft.strain,
    // Getting rid of strain may mean moving away from the plan's number, which mustn't count.
    distance: if draft.strain == 0 { way_to_go(plan, draft, padding) } else { 0 },
    opening: if padding is none { 0 } else { -draft.knobs.size },
  }
}

// The most padding comes just after none, so the way there is to use up what padding there is.
fn way_to_go(plan: Plan, draft: Draft, padding: Alignment?) -> i128 {
  if padding is some(alignment)
      and (plan.case, draft.shown)
        is (:valid(:padding(_, wanted)), some(:valid(:padding(_, size)))) {
    return (size - wanted).floor_mod(alignment)
  }

  draft.distance
}

pub fn Point.of(take draft: Draft, score: Score) -> Point {
  is_tangled = (draft.inner_strain?.amount else 0) < draft.strain
  Point { score, knobs: take draft.knobs, is_tangled, sharers: take draft.sharers }
}

// The points that wait to be explored. None waits twice.
pub type Frontier { waiting: Heap<Point> = Heap(), visited: Set<List<i128>> = Set() }

pub fn Frontier.new() -> Frontier { Frontier {} }

pub fn Frontier.add(edit self, point: Point) {
  if @visited.put(point.knobs.values()) { @waiting.push(point, is_better) }
}

pub fn Frontier.best(self) -> read Point? { @waiting.peek() }
pub fn Frontier.pop_best(edit self) -> Point? { @waiting.pop(is_better) }
