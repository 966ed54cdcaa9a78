// When a search gives up. It counts its work and not its time, so that a layout always gives the
// same files. A unit of work is about what it takes to write one field.

// A search may build this many drafts without getting anywhere, within the bounds of its effort.
const fruitless_drafts = 100

// Small drafts are cheap, so `least_work` allows more of them, and `most_work` keeps a few huge
// ones from taking too long. Most of the cases that get a further reach have no file at all, so it
// gives up on small drafts sooner, unless the spans of several sizes make for many ways to go.
pub table Effort | least_work: Int | most_work: Int {
  narrow_reach   | 200_000         | 200_000
  further_reach  | 25_000          | 1_600_000
  each_span      | 200_000         | 1_600_000
}

pub type Budget { effort: Effort, fruitless_work: Int = 0, cheapest_draft: Int? = none }

pub fn Budget.new(effort: Effort) -> Budget { Budget { effort } }
pub fn Budget.raise_to(edit self, effort: Effort) { @effort = effort }

// Forgives the work so far, once the search has got somewhere or has something new to try.
pub fn Budget.renew(edit self) { @fruitless_work = 0 }

pub fn Budget.spend(edit self, work: Int) { @fruitless_work += work }

pub fn Budget.spend_on_draft(edit self, work: Int) {
  @spend(work)
  @cheapest_draft = min(@cheapest_draft else work, work)
}

pub fn Budget.is_spent(self) -> Bool {
  wanted = @cheapest_draft.map(work => fruitless_drafts * work) else @effort.most_work
  @fruitless_work > wanted.clamp(@effort.least_work, @effort.most_work)
}
