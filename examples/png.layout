# The start of a PNG image: its signature and its header chunk.
endian big

record header {
  width:       u32 in 1..0x7fffffff
  height:      u32 in 1..0x7fffffff
  depth:       u8 in 1, 2, 4, 8, 16
  color:       u8 in 0
  compression: u8 in 0
  filter:      u8 in 0
  interlace:   u8 in 0..1
}

record png {
  signature: "\x89PNG\x0d\x0a\x1a\x0a"
  length:    u32 size of data
  kind:      "IHDR"
  data:      header
  crc:       u32 checksum crc32 of kind..data
}
