# A small archive: a header, a table of entries, and a payload for each entry.
endian little

record point {
  x: i16 in -1000..1000
  y: i16 in -1000..1000
}

record label {
  length: u8 in 1..40
  text:   bytes[length]
}

record entry {
  kind:       u8
  body_size:  u8 size of body
  body:       choice kind { 0: nothing  1: point  2: label }
  pad:        align 4
  data_size:  u16 in 0..512
  data_start: u16
  data:       bytes[data_size] at data_start
}

# The last record is the whole file.
record pack {
  magic:       "PACK"
  version:     u8 in 1..3
  count:       u8 in 0..16
  file_size:   u16 in 0..4096 size of this file
  table_start: u32
  table:       entry[count] at table_start align 4
}
