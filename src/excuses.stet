// Why a case has no file, and what the set has that's nearest to it.
import ./builder/drafts { Obstacle }
import ./cases { Boundary, Case }

pub data Excuse { obstacle: Obstacle, nearest: Case? }

// This holds if `other` is about something else than the case is.
pub spec fn is_as_near(case: Case, named: Case?, other: Case) -> Bool {
  if case.distance_to(other) is some(limit) {
    named is some(nearest) and case.distance_to(nearest) is some(distance) and distance <= limit
  }
}

// A file that was made for one case may be nearer to another's limit than its own search came.
pub fn nearest_excuses(given: Map<Case, Excuse>, seen: Set<Boundary>) -> Map<Case, Excuse> {
  claim every case, excuse in given {
    result.get(case) is some(better) and is_nearest(case, better.nearest, excuse.nearest, seen)
  }

  var excuses = Map<Case, Excuse>()
  for case, excuse in given {
    excuses[case] = Excuse { ..excuse, nearest: nearest_to(case, excuse.nearest, seen) }
  }

  excuses
}

// Whether `best` is the one that was found or one that was seen, and none of those is nearer.
spec fn is_nearest(case: Case, best: Case?, found: Case?, seen: Set<Boundary>) -> Bool {
  (best == found or (best is some(:valid(boundary)) and seen.has(boundary)))
    and (if found is some(other) { is_as_near(case, best, other) })
    and every boundary in seen { is_as_near(case, best, :valid(boundary)) }
}

// A tie goes to the one that was found for this very limit.
fn nearest_to(case: Case, found: Case?, seen: Set<Boundary>) -> Case? {
  claim is_nearest(case, result, found, seen)

  :valid(limit) = case else return found
  var best = found
  for boundary in seen {
    distance = distance_between(limit, boundary) else continue
    if is_nearer(limit, distance, best) { best = :valid(boundary) }
  }

  best
}

pub fn is_nearer(limit: Boundary, distance: i128, best: Case?) -> Bool {
  some(:valid(other)) = best else return true
  least = distance_between(limit, other) else return true
  distance < least
}

fn distance_between(a: Boundary, b: Boundary) -> i128? {
  claim result == Case.valid(a).distance_to(:valid(b))

  match (a, b) {
    (:value(id, x), :value(other, y))
        | (:records(id, x), :records(other, y))
        | (:padding(id, x), :padding(other, y)) if id == other => (x - y).abs()
    else => if a == b { 0 } else { none }
  }
}
