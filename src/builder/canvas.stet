// A file whose parts are put in one at a time, anywhere, and may share bytes.

// Where two parts want different values for a byte, the firmer one has its way.
pub type Firmness = unused | any_value | in_range | exact | of_the_case

pub type Canvas { pub readonly bytes: List<u8> = [], firmness: List<Firmness> = [], filler: u8 }

pub fn Canvas.new(filler: u8) -> Canvas { Canvas { filler } }

// Parts that both need certain values in the same bytes only get along by luck.
pub type Contact = apart | sharing | competing

// Returns how the bytes meet those that are there. A tie goes to the higher byte, since numbers
// start at their lowest values, and the higher of those is the one that both may allow.
pub fn Canvas.paint(edit self, start: Size, bytes: [u8], firmness: [Firmness]) -> Contact {
  claim @bytes.size == max(old @bytes.size, start + bytes.size)

  @bytes.grow_to(start + bytes.size, @filler)
  @firmness.grow_to(@bytes.size, :unused)
  var contact = Contact.apart
  for i, byte in bytes {
    at = start + i
    if @firmness[at] is not :unused and contact is not :competing {
      contact = if @firmness[at] is :any_value or firmness[i] is :any_value {
        :sharing
      } else {
        :competing
      }
    }

    if (Int(firmness[i]), byte) > (Int(@firmness[at]), @bytes[at]) {
      (@firmness[at], @bytes[at]) = (firmness[i], byte)
    }
  }

  contact
}
