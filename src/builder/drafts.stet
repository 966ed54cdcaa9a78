// One attempt at a file, with all that the search needs to know to make a better one.
import ../cases { Case, Rule }
import ../knobs { Knobs }
import ../layouts { FieldId }
import ../plans { Plan }
import ./seals { Seals }

pub const data_byte: u8 = 'a'   // A reader may want its strings to be text.
pub const junk_byte: u8 = 0xee  // between parts

pub data Draft {
  bytes: List<u8> = [],
  seals: Seals = Seals {},  // the checksums that the bytes still lack
  knobs: Knobs = Knobs(),  // all that were used
  shown: Case? = none,  // the plan's case, or the same with the number that it came to
  distance: i128 = 0,  // from that number to the plan's
  strain: i128 = 0,  // how far the file is from having no fault but the plan's
  inner_strain: RankedStrain? = none,  // the part of it that has the lowest rank
  obstacle: Obstacle? = none,  // the first cause of strain
  misfits: Set<FieldId> = Set(),  // the sizes that are outside their `in`
  sharers: Set<FieldId> = Set(),  // the offsets of arranged parts that share bytes
  competitors: Size = 0,  // how many of those parts need values where an earlier one does too
  is_out_of_room: Bool = false,  // More spare bytes would have brought it nearer.
  work: Int = 0,  // about how long it took to build, in fields
}

// A size's strain has the rank of what it measures, and all other strain has the lowest.
pub data RankedStrain { rank: Size, amount: i128 }

// What can keep a case out of a file.
pub type Obstacle =
  | breaks(Rule)
  | overflows(FieldId)
  | no_place  // The file lacks what the case needs, such as a byte of padding to damage.
  | too_large

pub data TooLarge { work: Int }

// The search goes by a draft's distance, so that has to be true of the case that it shows.
pub spec fn is_measured(plan: Plan, draft: Draft) -> Bool {
  if draft.shown is some(shown) {
    plan.case.distance_to(shown) == draft.distance
  } else {
    draft.distance == 0
  }
}

pub fn Draft.show(edit self, case: Case, distance: i128 = 0) {
  (@shown, @distance) = (case, distance)
}

// Strain without an obstacle only steers the search, and the file is still of use.
pub fn Draft.add_strain(edit self, amount: i128, obstacle: Obstacle?, rank: Size = 0) {
  if amount == 0 { return }
  if @obstacle is none { @obstacle = obstacle }
  @strain += amount
  edit inner = @inner_strain else {
    @inner_strain = RankedStrain { rank, amount }
    return
  }

  if rank == inner.rank { inner.amount += amount }
  if rank < inner.rank { inner = RankedStrain { rank, amount } }
}

// Whoever takes the seals has to apply them.
pub fn Draft.take_seals(edit self) -> Seals { replace(edit @seals, Seals {}) }
