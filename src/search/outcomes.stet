// What a search has found, and what kept it from finding more.
import ../builder/drafts { Draft, Obstacle }
import ../builder/seals { Seals }
import ../cases { Case }
import ../layouts { Layout }
import ../plans { Plan }

pub data Found { bytes: List<u8>, shown: Case, distance: i128 }

// If `nearest` doesn't show the very case that was wanted, `obstacle` says what was in the way.
pub data Outcome { nearest: Found? = none, obstacle: Obstacle = :no_place }

pub fn would_improve(distance: i128, best: Found?) -> Bool {
  found = best else return true
  distance < found.distance
}

// The outcome so far.
pub type Progress {
  pub readonly nearest: Found? = none,
  pub readonly is_done: Bool = false,
  seals: Seals = Seals {},            // the checksums that the nearest file still lacks
  blocked: (i128, Obstacle)? = none,  // how near the nearest unusable draft was, and its obstacle
  is_out_of_room: Bool = false,       // A file nearer to the plan's limit would be too large.
}

pub fn Progress.new() -> Progress { Progress {} }

// Returns whether the draft is now the nearest file, which then takes its bytes and its seals.
pub fn Progress.consider(edit self, edit draft: Draft) -> Bool {
  shown = draft.shown else return false
  distance = draft.distance
  if draft.obstacle is some(obstacle) {
    if distance < (@blocked?.0 else i128.max_value()) { @blocked = (distance, obstacle) }
    return false
  }

  if not would_improve(distance, @nearest) { return false }
  @nearest = Found { bytes: draft.bytes.take(), shown, distance }
  @seals = draft.take_seals()
  @is_done = distance == 0
  if draft.is_out_of_room { @note_out_of_room() }
  true
}

pub fn Progress.note_out_of_room(edit self) { @is_out_of_room = true }

// The drafts were getting better until one was too large.
// A valid file is wanted as near to its limit as there's room for. A faulty value is given up if no
// file that fits could hold it.
pub fn Progress.note_outgrown(edit self, plan: Plan) {
  if @blocked is none { @blocked = (0, :too_large) }
  if plan.case is :valid(:value(_, value) | :records(_, value)) | :faulty(:value(_, value))
      and value > plan.max_bytes {
    @blocked = (0, :too_large)
    if plan.case is :faulty(_) { (@nearest, @is_done) = (none, true) }
  }
}

pub fn Progress.obstacle(self) -> Obstacle {
  match @blocked {
    some((distance, cause)) if would_improve(distance, @nearest) => cause
    else => if @is_out_of_room { :too_large } else { :no_place }
  }
}

// Returns the nearest file, with its checksums.
pub fn Progress.sealed(take self, layout: Layout) -> Found? {
  var found = try take @nearest
  @seals.apply(layout, edit found.bytes)
  found
}
