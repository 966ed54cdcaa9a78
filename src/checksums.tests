import random
import ./arithmetic { Catalogued, Formula }

fn check_value(kind: Kind, width: Width) -> u64 { Algorithm { kind, width }.value_of("123456789") }

test "each kind has its published value for 123456789" {
  ones = u64.max_value()
  expect check_value(:sum, 1) == 0xdd and check_value(:sum, 8) == 0x1dd
  expect check_value(:xor, 1) == 0x31
  expect check_value(:internet, 2) == 0xf62a
  expect check_value(crc32(), 4) == 0xcbf43926
  expect check_value(crc_of(1, 0x07, 0, 0, false), 1) == 0xf4
  expect check_value(crc_of(2, 0x1021, 0xffff, 0, false), 2) == 0x29b1
  expect check_value(crc_of(2, 0x8005, 0xffff, 0, true), 2) == 0x4b37
  expect check_value(crc_of(2, 0x0589, 0, 1, false), 2) == 0x007e
  expect check_value(crc_of(3, 0x65b, 0x555555, 0, true), 3) == 0xc25a56
  expect check_value(crc_of(5, 0x0004820009, 0, 0xffffffffff, false), 5) == 0xd4164fc646
  expect check_value(crc_of(8, 0x42f0e1eba9ea3693, 0, 0, false), 8) == 0x6c40df5f0b497347
  expect check_value(crc_of(8, 0x42f0e1eba9ea3693, ones, ones, true), 8) == 0x995dc9bbdf1939fa
}

test "the internet checksum adds in a carry that another carry made" {
  expect internet([0xff, 0xff, 0xff, 0xff, 0, 1]) == 0xfffe
  expect internet([]) == 0xffff and internet([0xff, 0xff]) == 0
}

// The library takes other paths for longer inputs.
test "each kind agrees with its definition, at any width and with any numbers" (seed: u32) {
  var rng = random.new(seed)
  bytes = List.filled_by(rng.below([9, 99, 1500][rng.below(3)]), _ => u8(rng.below(256)))
  width: Width = 1 + rng.below(8)
  [poly, init, xor_out] =
    List.filled_by(3, _ => rng.next() >> (64 - 8 * width)) else panic("there are three")
  is_reflected = rng.below(2) == 0
  (algorithm, formula) = each<(Algorithm, Formula)>(
    (Algorithm { kind: :sum, width }, :sum),
    (Algorithm { kind: :xor, width: 1 }, :xor),
    (Algorithm { kind: :internet, width: 2 }, :internet),
    (Algorithm { kind: crc32(), width: 4 }, :crc32),
    (
      Algorithm { kind: crc_of(width, poly, init, xor_out, is_reflected), width },
      :crc(Catalogued { poly, init, xor_out, is_reflected }),
    ),
  )
  expect algorithm.value_of(bytes) == formula.value(algorithm.width, bytes)
}

test "a checksum's own bytes count as zeros, even if it only covers some of them" {
  (start, end, total) = each((0, 5, 1 + 2 + 16), (0, 3, 1 + 2), (3, 5, 16), (2, 4, 0), (4, 4, 0))
  site = Site { own: Stretch { start: 2, end: 4 }, covered: Stretch { start, end } }
  expect Algorithm { kind: :sum, width: 2 }.value_in([1, 2, 4, 8, 16], site) == total
}
