#!/bin/sh
set -e
# Runs the built program, $PROGRAM, on a layout with many rules and on one with large files.

{
  echo 'endian big'
  for i in $(seq 200); do
    echo "record m$i { n: u8 in 0..$i  d: bytes[n]  p: align 4  c: u16 in 0..100  e: u16[c] }"
  done
  echo 'record message { t: u8  s: u16 size of b  b: choice t {'
  for i in $(seq 200); do echo "$i: m$i"; done
  echo '} } record file { s: u32 size of this file  n: u8  messages: message[n] }'
} > wide.layout
"$PROGRAM" wide.layout wide > summary
grep -qx 'Rules tested: 605 of 605' summary

# A layout always gives the same set.
"$PROGRAM" wide.layout again > summary
diff -r wide again

# Named sets share a folder with all those files, and with what a fake disk doesn't show.
mkfifo again/pipe
ln -s gone again/link
"$PROGRAM" wide.layout again --name wide-2 > summary
"$PROGRAM" wide.layout again --name wide > summary
sed '2,$s/^/wide-/' wide/expected.tsv | cmp - again/wide-expected.tsv
(cd wide && cat *.bin uncovered.tsv) > unnamed
(cd again && tail -n +2 wide-expected.tsv | cut -f1 | xargs cat && cat wide-uncovered.tsv) | cmp - unnamed
status=0
"$PROGRAM" wide.layout again --name wide 2> message || status=$?
test "$status" -eq 2
grep -q 'already has a set named wide,' message

# The highest count fills the default limit of 1 MiB exactly, so one more item needs a higher limit.
echo 'record item { a: u8 in 1..9 } record file { n: u32le in 0..1048572  items: item[n] }' > long.layout
"$PROGRAM" long.layout long > summary
grep -qx 'Uncovered: file.n.range' summary
test "$(wc -c < "long/$(grep 'file.n = 1048572' long/expected.tsv | cut -f1)")" -eq 1048576
"$PROGRAM" long.layout longer --max-bytes 1048577 > summary
grep -qx 'Rules tested: 4 of 4' summary

# A 32-bit length fills the largest file, which holds just what its length says.
echo 'record r { n: u32be  d: bytes[n] }' > length.layout
"$PROGRAM" length.layout length --max-bytes 16777216 > summary
grep -qx '2-valid.bin.accept.-.r.n = 16777212 (nearest found to a limit)' length/expected.tsv
{ printf '\000\377\377\374'; head -c 16777212 /dev/zero | tr '\000' a; } | cmp - length/2-valid.bin

# To try an overlap, a table is laid over the name, whose bytes then read as counts and offsets.
{
  echo 'record t0 { x: u8 }'
  for i in $(seq 6); do echo "record t$i { n: u8  o: u8  d: t$((i - 1))[n] at o }"; done
  echo 'record top { n: u8  d: t6[n] } record file { name: bytes[200]  o: u8  d: top at o }'
} > nested.layout
timeout 10 "$PROGRAM" nested.layout nested > summary
grep -qx 'Rules tested: 16 of 16' summary

# Where overlap is allowed, no fault stops the reader from following all that those bytes point at.
{ echo 'allow overlap'; cat nested.layout; } > shared.layout
timeout 10 "$PROGRAM" shared.layout shared > summary
test "$(grep -o '[a-z0-9]*.d shares bytes' shared/expected.tsv | sort -u | wc -l)" -eq 7

# Each of half a million items has a checksum, and another covers them all.
{
  echo 'record item { a: u8  c: u8 checksum crc(7, 0, 0) of this record }'
  echo 'record file { n: u32le  items: item[n]  c: u32le checksum crc32 of this file }'
} > sealed.layout
"$PROGRAM" sealed.layout sealed > summary
grep -qx 'Rules tested: 4 of 4' summary
grep -q 'file.n = 524284 (nearest found to a limit)' sealed/expected.tsv

# The small part has to come first, and the large one then fills the largest file.
{
  echo 'endian little record r { image_at: u32  name_at: u16  n: u32'
  echo 'image: bytes[n] at image_at  name: bytes[16] at name_at }'
} > order.layout
"$PROGRAM" order.layout order > summary
grep -q 'r.n = 1048550 (nearest found to a limit)' order/expected.tsv
grep -q 'r.image_at = 1048575 (nearest found to a limit)' order/expected.tsv

# Each of 60,000 names follows its own item.
{
  echo 'endian little record item { o: u8  name: bytes[8] at o from this record }'
  echo 'record e { o: u32  i: item at o } record r { n: u16 in 1..60000  e: e[n] }'
} > names.layout
"$PROGRAM" names.layout names > summary
grep -q 'r.n = 60000 (maximum)' names/expected.tsv
grep -qx 'Rules tested: 7 of 7' summary

# Spare bytes fill the largest file.
echo 'allow trailing record r { s: u32be size of this file }' > spare.layout
"$PROGRAM" spare.layout spare --max-bytes 16777216 > summary
{ printf '\001\000\000\000'; head -c 16777212 /dev/zero; } |
  cmp - "spare/$(grep 'r.s = 16777216 ' spare/expected.tsv | cut -f1)"
