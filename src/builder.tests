import random
import ./builder/drafts { TooLarge }
import ./cases { Case }
import ./checksums
import ./parser
import ./reader
import ./sketches
import ./trials

fn draft_of(text: Str, case: Case, plan_number: Size = 0) -> Draft {
  layout = parser.parse(text)
  plan = trials.plans_for(layout, case, 1000)[plan_number]
  trials.first_draft(layout, plan)
}

const framed =
  `record r { s: u8 size of this file  n: u8 in 1..3  d: bytes[n]  p: align 4  m: "OK" }`

test "padding and the size follow a count that's too large" {
  expect draft_of(framed, :valid(:value(1, 1))).bytes == [6, 1, 'a', 0, 'O', 'K']
  expect draft_of(framed, :faulty(:value(1, 4))).bytes
    == [10, 4, 'a', 'a', 'a', 'a', 0, 0, 'O', 'K']
}

test "the size follows a cut and a trailing byte" {
  expect draft_of(framed, :faulty(:cut(4))).bytes == [5, 1, 'a', 0, 'O']
  expect draft_of(framed, :faulty(:cut(4)), 1).bytes == [4, 1, 'a', 0]
  expect draft_of(framed, :faulty(:no_items(2))).bytes == [2, 3]
  expect draft_of(framed, :faulty(:trailing)).bytes == [7, 1, 'a', 0, 'O', 'K', 0]
}

test "faults in one byte" {
  expect draft_of(framed, :faulty(:size(0, -1))).bytes == [5, 1, 'a', 0, 'O', 'K']
  expect draft_of(framed, :faulty(:padding(3))).bytes == [6, 1, 'a', 1, 'O', 'K']
  expect draft_of(framed, :faulty(:magic(4, 1))).bytes == [6, 1, 'a', 0, 'O', 'J']
}

const parts = `record r { o: u8  p: u8  s: u8 size of a  a: "AA" at o align 2  b: "B" at p }`

test "a later offset follows a part that moves or goes" {
  expect draft_of(parts, :valid(:gap(3))).bytes == [6, 8, 2, 0, 0xee, 0xee, 'A', 'A', 'B']
  expect draft_of(parts, :faulty(:misaligned(3, 1))).bytes == [5, 7, 2, 0, 0xee, 'A', 'A', 'B']
  expect draft_of(parts, :faulty(:past_end(3))).bytes == [6, 3, 2, 'B']
  expect draft_of(parts, :faulty(:far_past_end(3))).bytes == [254, 3, 2, 'B']
  expect draft_of(parts, :faulty(:cut(3))).bytes == [4, 5, 1, 0, 'A']
}

test "each way to overlap" {
  expect draft_of(parts, :faulty(:overlap(4)), 0).bytes == [4, 5, 2, 0, 'A', 'A']
  expect draft_of(parts, :faulty(:overlap(4)), 1).bytes == [4, 5, 2, 0, 'A', 'B']
  expect draft_of(parts, :faulty(:overlap(4)), 2).bytes == [4, 4, 2, 0, 'A', 'A']
}

const summed =
  `record r { c: u8 checksum sum of this file  s: u8 size of m  m: "\x10\x20"  p: align 5 }`

test "a checksum is right for the bytes as they are, fault included" {
  expect draft_of(summed, :valid(:ordinary)).bytes == [0x32, 2, 0x10, 0x20, 0]
  expect draft_of(summed, :faulty(:magic(2, 1))).bytes == [0x33, 2, 0x10, 0x21, 0]
  expect draft_of(summed, :faulty(:padding(3))).bytes == [0x33, 2, 0x10, 0x20, 1]
  expect draft_of(summed, :faulty(:size(1, -1))).bytes == [0x31, 1, 0x10, 0x20, 0]
  expect draft_of(summed, :faulty(:cut(2))).bytes == [0x11, 1, 0x10]
}

test "a checksum follows its part, and covers nothing once that's left out" {
  text = `record r { c: u16le checksum sum of d  o: u8  p: u8  d: "\xff\x03" at o  e: "\x07" at p }`
  expect draft_of(text, :valid(:gap(3))).bytes == [2, 1, 5, 7, 0xee, 0xff, 3, 7]
  expect draft_of(text, :faulty(:past_end(3))).bytes == [0, 0, 6, 4, 7]
}

test "a checksum covers a later one as it will stand" {
  text = `record r { a: u8 checksum sum of b..m  b: u8 checksum xor of m  m: "\x01\x03" }`
  expect draft_of(text, :valid(:ordinary)).bytes == [6, 2, 1, 3]
}

test "a wrong checksum goes in the last item, and one around it is right for that" {
  text = `
    record item { m: "\x05"  c: u16be checksum sum of m }
    record r { c: u8 checksum sum of x  x: item[2] }
    `
  expect draft_of(text, :faulty(:checksum(1, :lowest_bit))).bytes == [19, 5, 0, 5, 5, 0, 4]
  expect draft_of(text, :faulty(:checksum(1, :highest_bit))).bytes == [148, 5, 0, 5, 5, 0x80, 5]
  expect draft_of(text, :faulty(:checksum(1, :zero))).bytes == [15, 5, 0, 5, 5, 0, 0]
}

test "a fault isn't made if it would be the true value, or a wrong bit would leave 0" {
  (byte, damage) =
    each<(Text, checksums.Damage)>(("00", :zero), ("01", :lowest_bit), ("80", :highest_bit))
  text = "record r \{ m: \"\\x{byte}\"  c: u8 checksum sum of m }"
  expect draft_of(text, :faulty(:checksum(1, damage))).shown is none
}

test "a faulty count that repeats a checksum of the file strains the draft" {
  text = `record t { c: u32le checksum crc32 of this file } record r { n: u8 in 1  t: t[n] }`
  expect draft_of(text, :faulty(:value(1, 2))).obstacle == :breaks(:of_field(0, :checksum))
}

test "a draft says how far it is from its plan" {
  expect draft_of(framed, :valid(:value(0, 255))).distance == 249
  expect draft_of(parts, :faulty(:cut(1))).obstacle == :breaks(:of_field(3, :aligned))
  large = draft_of(`record r { s: u8 size of d  d: bytes[300] }`, :faulty(:trailing))
  expect large.strain == 45 and large.obstacle == :overflows(0)
}

test "a choice that has to name a record does, even once the search has dropped its knob" {
  layout = parser.parse(
    `record a { m: "A" } record r { t: u8  n: u8 in 1..2  c: choice t { 0: nothing 1: a }[n] }`
  )
  case = each(Case.valid(:records(2, 2)), :faulty(:value(2, 3)))
  expect build(layout, trials.plans_for(layout, case, 99)[0], Knobs()).bytes[0] == 1
}

test "the limit on size is exact" {
  expect draft_of(`record r { d: bytes[999] }`, :faulty(:trailing)).bytes.size == 1000
  expect draft_of(`record r { d: bytes[1000] }`, :faulty(:trailing)) fails TooLarge { .. }
}

// The search drops a file that the reader disputes, so a wrong repair would only cost coverage.
test "a draft without strain shows what it says, unless parts overlap" (seed: u32) {
  var rng = random.new(seed)
  layout = parser.parse(sketches.random_sketch(edit rng).source())
  for case in cases.wanted(layout).filter(each => each is not :faulty(:overlap(_))) {
    for plan in trials.plans_for(layout, case, 300) {
      draft = trials.first_draft(layout, plan) catch _ { continue }
      if draft.shown is some(shown) and draft.strain == 0 {
        expect reader.inspect(layout, draft.bytes).shows(shown)
      }
    }
  }
}
