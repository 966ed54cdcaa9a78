// Checksums worked out the slow way, from their definitions and without the program's code.

pub type Formula = sum | xor | internet | crc32 | crc(Catalogued)
pub data Catalogued { poly: u64, init: u64, xor_out: u64, is_reflected: Bool }

// `width` is in bytes.
pub fn Formula.value(self, width: Int, bytes: [u8]) -> i128 {
  match self {
    :sum => bytes.sum(byte => Int(byte)) % power_of_two(8 * width)
    :xor => number(List.filled_by(8, i => bytes.count(byte => bits(byte, 8)[i]) % 2 == 1))
    :internet => {
      var total = 0
      for word in bytes.chunks(2) {
        total += 256 * Int(word[0]) + Int(word.get(1) else 0)
        if total > 0xffff { total -= 0xffff }
      }

      0xffff - total
    }
    :crc32 => Formula.crc(png).value(width, bytes)
    :crc(crc) => long_division(crc, 8 * width, bytes)
  }
}

const png = Catalogued {
  poly: 0x04c11db7,
  init: 0xffffffff,
  xor_out: 0xffffffff,
  is_reflected: true,
}

fn long_division(crc: Catalogued, size: Int, bytes: [u8]) -> i128 {
  poly = bits(crc.poly, size)
  var register = bits(crc.init, size)
  for byte in bytes {
    for bit in if crc.is_reflected { bits(byte, 8).reversed() } else { bits(byte, 8) } {
      divides = register.remove(0) != bit
      register.push(false)
      if divides {
        for i in 0..size { register[i] = register[i] != poly[i] }
      }
    }
  }

  if crc.is_reflected { register.reverse() }
  u64(number(register)) ^ crc.xor_out
}

pub fn power_of_two(exponent: Int) -> i128 { number([true] + List.filled(exponent, false)) }

// The highest bit comes first.
fn bits(value: u64, size: Int) -> List<Bool> {
  List.filled_by(size, i => (value >> (size - 1 - i)) % 2 == 1)
}

fn number(digits: [Bool]) -> i128 {
  var value: i128 = 0
  for digit in digits {
    value = 2 * value + if digit { 1 } else { 0 }
  }

  value
}
