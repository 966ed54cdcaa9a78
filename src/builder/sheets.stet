// The bytes that are being written, which are either a whole file or one part of it. Every position
// here counts from the start of the file, so other code needn't know which.
import ../layouts { Alignment }
import ../numbers { Format }
import ./canvas { Firmness }

pub type Sheet { pub readonly start: Size = 0, pub readonly bytes: List<u8> = [], kind: Kind }

type Kind =
  | whole_file
  | unplaced(List<(Size, Alignment)>)  // a part that's only measured, and where it has padding
  | placed(List<Firmness>)             // a part for a canvas, and how firm each byte is

pub fn Sheet.whole_file(take bytes: List<u8> = []) -> Sheet { Sheet { bytes, kind: :whole_file } }
pub fn Sheet.unplaced() -> Sheet { Sheet { kind: :unplaced([]) } }
pub fn Sheet.placed() -> Sheet { Sheet { kind: :placed([]) } }

pub fn Sheet.end(self) -> Size { @start + @bytes.size }
pub fn Sheet.into_bytes(take self) -> List<u8> { take @bytes }

// Empties the sheet, for another part.
pub fn Sheet.restart_at(edit self, start: Size) {
  @start = start
  @bytes.clear()
  match edit @kind {
    :whole_file => {}
    :unplaced(paddings) => paddings.clear()
    :placed(firmness) => firmness.clear()
  }
}

pub fn Sheet.append(edit self, count: Int, byte: u8) { @bytes.grow_by(count, byte) }
pub fn Sheet.flip_bit(edit self, at: Size) { @bytes[at - @start] ^= 1 }
pub fn Sheet.end_at(edit self, at: Size) { @bytes.truncate(at - @start) }
pub fn Sheet.split_off(edit self, at: Size) -> List<u8> { @bytes.split_off(at - @start) }

// The bytes may reach past the end.
pub fn Sheet.put(edit self, at: Size, bytes: [u8]) {
  first = at - @start
  @bytes.grow_to(first + bytes.size, 0)
  @bytes[first..first + bytes.size].copy_from(bytes)
}

pub fn Sheet.put_number(edit self, at: Size, format: Format, value: i128) {
  first = at - @start
  format.store(value, edit @bytes[first..first + format.width])
}

// Returns how many bytes of padding to append. That isn't known until a part has its place, so an
// unplaced one gets a single byte, and a note of where it is.
pub fn Sheet.begin_padding(edit self, alignment: Alignment) -> Int {
  at = @end()
  :unplaced(paddings) = edit @kind else return (-at).floor_mod(alignment)
  paddings.push((at, alignment))
  1
}

pub fn Sheet.paddings(self) -> [(Size, Alignment)] {
  :unplaced(paddings) = @kind else panic("only an unplaced part notes its padding")
  paddings
}

pub fn Sheet.notes_firmness(self) -> Bool { @kind is :placed(_) }

// This goes for all the bytes that have been appended since the last call.
pub fn Sheet.note_firmness(edit self, firmness: Firmness) {
  if edit @kind is :placed(all) { all.grow_to(@bytes.size, firmness) }
}

pub fn Sheet.firmness(self) -> [Firmness] {
  :placed(firmness) = @kind else panic("only a placed part notes its firmness")
  firmness
}
