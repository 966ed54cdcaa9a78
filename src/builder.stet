// Builds one file from a plan. It lays out the fields, makes the plan's fault on the way, and then
// repairs every size and offset to match what it really wrote. Each stage has a file in builder/.
import ./builder/any_order
import ./builder/checksum_faults
import ./builder/drafts { Draft, is_measured }
import ./builder/in_order
import ./builder/proofreading
import ./builder/repairs
import ./builder/spare_bytes
import ./builder/writers { Writer }
import ./knobs { Knobs }
import ./layouts { Layout }
import ./plans { Plan }

pub fn build(layout: Layout, plan: Plan, knobs: Knobs) -> Draft {
  claim if succeeds { result.bytes.size <= plan.max_bytes }
  claim if succeeds { is_measured(plan, result) }

  if plan.case is :faulty(:empty) { return Draft { shown: plan.case } }
  var writer = Writer(layout, plan, knobs)
  if plan.is_arranged { any_order.write(edit writer) } else { in_order.write(edit writer) }
  spare_bytes.add(edit writer)
  if plan.case is :valid(:ordinary) { writer.show_case() }
  repairs.fill_blanks(edit writer)

  fields = writer.slots.size
  var draft = writer.finish()
  if draft.seals.fault is not none { checksum_faults.spoil(layout, plan, edit draft) }
  if draft.seals.repeated(layout) is some(id) {
    checksum_faults.check_repeated(layout, edit draft, id)
  }

  if proofreading.is_needed(plan, draft) { proofreading.check(layout, plan, edit draft, fields) }
  draft
}
