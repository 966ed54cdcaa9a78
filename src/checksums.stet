// The kinds of checksum, and their values for some bytes.
import crc { Crc64 }
import ./numbers { Width }

pub data Algorithm { kind: Kind, width: Width }
pub type Kind = sum | xor | internet | crc(Crc)

// A CRC that isn't reflected is the mirror image of one that is, so both use the same tables.
pub type Crc { tables: Crc64, first_register: u64, xor_out: u64, is_reflected: Bool }

// It takes the numbers as CRC catalogues give them.
pub fn crc_of(width: Width, poly: u64, init: u64, xor_out: u64, is_reflected: Bool) -> Kind {
  :crc(Crc {
    tables: Crc64.of(mirrored(poly, width)),
    first_register: mirrored(init, width),
    xor_out,
    is_reflected,
  })
}

pub fn crc32() -> Kind {
  crc_of(4, 0x04c1_1db7, 0xffff_ffff, 0xffff_ffff, is_reflected: true)
}

fn mirrored(bits: u64, width: Width) -> u64 { bits.reverse_bits() >> (64 - 8 * width) }

pub fn Algorithm.value_of(self, bytes: [u8]) -> u64 {
  match @kind {
    :sum => {
      var total = u64(0)
      for byte in bytes { total = total +% u64(byte) }
      total & (u64.max_value() >> (64 - 8 * @width))
    }
    :xor => {
      var total = u8(0)
      for byte in bytes { total ^= byte }
      total
    }
    :internet => internet(bytes)
    :crc(kind) => kind.xor_out ^ kind.remainder(@width, bytes)
  }
}

fn Crc.remainder(self, width: Width, bytes: [u8]) -> u64 {
  if @is_reflected { return @tables.update_raw(@first_register, bytes) }
  mirrored(@tables.update_raw(@first_register, bytes.map(byte => byte.reverse_bits())), width)
}

// RFC 1071: the complement of the sum of the words, in which each carry is added back in.
fn internet(bytes: [u8]) -> u16 {
  var total = u64(0)
  for at, byte in bytes {
    total += if at % 2 == 0 { u64(byte) << 8 } else { u64(byte) }
  }

  while total > 0xffff { total = (total & 0xffff) + (total >> 16) }
  ~u16(total)
}

// The positions of some bytes in a file, without the end.
pub data Stretch { start: Size, end: Size } where start <= end

// Where one checksum lies in a file, and which bytes it covers.
pub data Site { own: Stretch, covered: Stretch }

// Returns what the checksum should be. Its own bytes count as zeros, whatever they hold.
pub fn Algorithm.value_in(self, file: [u8], site: Site) -> u64 {
  Site { own, covered } = site
  (start, end) = (max(own.start, covered.start), min(own.end, covered.end))
  if start >= end { return @value_of(file[covered.start..covered.end]) }
  var bytes = copy file[covered.start..covered.end]
  bytes[start - covered.start..end - covered.start].fill(0)
  @value_of(bytes)
}

// How a stored checksum differs from the true one.
pub type Damage = lowest_bit | highest_bit | zero | other

pub fn damage_to(actual: u64, stored: u64, width: Width) -> Damage? {
  claim (result is none) == (stored == actual)
  claim (result == :zero) == (stored == 0 and actual != 0)

  if stored == actual { return none }
  if stored == 0 { return :zero }
  if stored == (actual ^ 1) { return :lowest_bit }
  if stored == (actual ^ highest_bit(width)) { :highest_bit } else { :other }
}

// Returns what to store, or none if that would be the true value or count as other damage.
pub fn Damage.done_to(self, actual: u64, width: Width) -> u64? {
  claim if result is some(stored) { stored != actual and (stored == 0) == (self is :zero) }

  stored: u64 = match self {
    :lowest_bit => actual ^ 1
    :highest_bit => actual ^ highest_bit(width)
    :zero => 0
    :other => panic("no file is meant to have other damage")
  }

  if damage_to(actual, stored, width) == self { stored } else { none }
}

fn highest_bit(width: Width) -> u64 { u64(1) << (8 * width - 1) }
