# Reviews

## 2027-01-08, of 08df2f2
No wrong label, lost file or panic was found. The four bugs are all files that the set lacks, and
each such case is listed in `uncovered.tsv`. README.md says that the search isn't exhaustive, so a
miss only counts here if the layout is small and plain, and a file made by hand shows the case.

### What was tried
- A separate reader, written for this review, agreed with every verdict, rule and labeled value on
  3,000 random layouts, 150 random CRCs, and layouts like WAV, PNG, ZIP, TrueType, ELF and IP. It
  also judged the files made by hand below.
- On 2,000 more layouts: pinning sizes to those of a valid file, and adding checksums or
  `allow trailing`, lost nothing. A higher `--max-bytes` lost one padding boundary, on one layout.
  On others, single bytes were changed to look for cases that were listed as uncovered.
- `--name`: wrong names, names that look like parts of other sets, six runs at once, a run killed
  while saving, a linked folder, and one that holds a pipe, broken links or a name that isn't UTF-8.
- Layouts with CRLF, bad escapes, keywords as names, 3,000 listed values, 1,000 fields and 200
  alternatives. The slowest had 32 arrays, each with a 32-bit count and offset, and took 150 s on a
  busy machine. That's about what README.md warns of.

### Bugs, worst first
**1. "No valid file was found" where the parts can't lie in the order of their fields.**

    endian little
    record r { image_at: u32  name_at: u16
               image: bytes[65536] at image_at  name: bytes[16] at name_at }

- Right: a set with valid files. `16 00 00 00 06 00` and 65,552 more bytes is valid, with the name
  first. No rule gives parts an order, and with the last two fields swapped, it gets 2 valid files.
- Seen: exit code 1, 0 valid files, and `the attempt overflowed r.name_at`.
- So does `record r { a: u8 in 4  b: u8 in 2  x: "XX" at a  y: "YY" at b }`, with 2 of 10 rules
  tested, though `04 02 59 59 58 58` is valid.
- No swap of fields is open to this one, where each name can simply follow its item. It stops at
  `r.n = 32`, and has neither 64 nor 65:

      endian little
      record item { o: u8  name: bytes[8] at o from this record }
      record e { o: u32  i: item at o }
      record r { n: u8 in 1..64  e: e[n] }

**2. A format that needs what it allows gets almost no tests.**

    allow trailing
    record r { m: "FW"  s: u8 in 64..128 size of this file  v: u8 in 1..3 }

- Right: files for the magic, the size and `v`. With 60 zeros after each, `46 57 40 03` is valid,
  `46 57 40 04` breaks only `r.v.range`, `47 57 40 01` only `r.m.magic`, and `46 57 41 01` only
  `r.s.size`. The set's one valid file already has those zeros.
- Seen: 2 of 5 rules tested. Those three are uncovered, and so are `r.v = 3` and `r.s = 128`.
- Likewise `allow overlap  record r { o: u8 in 0  v: u8 in 1..3  d: bytes[2] at o }` lacks `r.v = 3`
  and `r.v.range`, which are `00 03` and `00 04`.
- `allow overlap  record r { o: u8 in 0  p: u8 in 0  d: bytes[2] at o  e: bytes[2] at p }` exits
  with 1 and no valid file, though `00 00` is valid.

**3. A count misses its minimum where a part after its array has a lowest offset.**

    record r { o: u8 in 40..123  n: u8  d: bytes[n]  x: u8 at o }

- Right: a valid file with `r.n = 0`, such as `28 00` and 39 more bytes. That's just a gap before
  `x`, and an empty array is the boundary that a reader is most likely to get wrong.
- Seen: `r.n = 0 (minimum)` is uncovered, with `the attempt broke r.o.range; the set has r.n = 38`.

**4. An empty part's offset doesn't get its limits if another offset has a minimum.**

    record r { n: u8 in 0..5  o: u8 in 0..72  d: bytes[n] at o  p: u8 in 16..64  e: u8 at p }

- Right: a valid file with `r.o = 0`, such as `00 00 10` and 14 more bytes. README.md says that an
  empty part's "offset's limits are tested even if one is 0".
- Seen: `r.o = 0 (minimum)` is uncovered, with `the attempt broke r.p.range; the set has r.o = 10`.

### For the owner to decide
- Should an unknown tag come with an item? For `t: u8  n: u8 in 0..4  d: choice t { 1: a }[n]`, the
  tag's faulty files are `00 00` and `02 00`, with a count of 0. A reader that looks at the tag for
  each item accepts both, and what it does with an item of an unknown kind is never tested.
- Should a run that finds no valid file write `expected.tsv`? It exits with 1, but leaves what looks
  like a finished set, which a reader that rejects everything passes. In a shared folder the test
  runner would pick it up, and it keeps out the next run of that name.
- Should spare bytes take a file's size to its limit? With `allow trailing` and a plain
  `s: u8 size of this file` in a 4-byte record, the set stops at `r.s = 5`, though 255 is valid.
- A killed run can leave a hidden file, such as `.p-0032-valid.bin.470026b8c92cb837.saving~`, which
  `rm p-*` misses. A runner that takes every file in the folder would meet it.

Two gaps that the owner has already accepted behave as NOTES.md says: padding that's only in a
record's ninth place, and a faulty count that repeats a checksum of `this file`. Both are listed.

## 2027-01-08, second review, of 01c0e7c
The code is as in the review above, whose bugs aren't repeated here. Again no wrong label, lost file
or panic was found. Bugs 1 to 4 are files that the set lacks, and each such case is listed in
`uncovered.tsv`. Bug 5 is about time.

### What was tried
- Some 20,000 random layouts, for panics and hangs, two thirds with a `--max-bytes` of 1 to 5,000.
  Alignments and fixed counts up to 2^63 - 1, and magic with `#`, spaces, tabs and accents.
- On some 20,000 more, a new reader checked each verdict, rule and labeled value, and a separate
  builder made random files, to find cases that were listed as uncovered. That reader also judged the
  files made by hand below.
- Layouts like TLS, Java classes, pcap, ICO, Mach-O, tar, MP4, device trees and USB descriptors, and
  ones with large tables, deep nesting or many alternatives, for time and for what they lack.
- A folder that's removed, renamed or given an `expected.tsv` during a run, a write that fails
  halfway, 16 file descriptors, a full standard output, a layout from a pipe, and options first.
- A `--max-bytes` of 1 GB, which took 11 s and the memory that README.md says.

### Bugs, worst first
**1. "No valid file was found" where an offset is "0, or at least N".**

    endian little
    record r { m: "FW"  o: u16 in 0, 512..4096  d: bytes[16] at o }

- Right: a set with valid files. `46 57 00 02` and 524 more bytes is valid. With `in 512..4096`,
  which allows less, it gets 2 valid files.
- Seen: exit code 1, 0 valid files, and `the attempt broke r.o.range`.
- An optional part, which is where one would write that `in`, is in no valid file. Here the exit
  code is 0, but `r.t = 1`, both limits of `x.v` and the rule `x.v.range` are uncovered. `01 00 02`
  and 509 zeros is valid if `01` follows, and breaks only that rule if `04` does.

      endian little
      record x { v: u8 in 1..3 }
      record r { t: u8  o: u16 in 0, 512..4096  d: choice t { 0: nothing  1: x } at o }

**2. A size or an offset with several listed values misses some, and can lose rules as well.** All
of these are `endian little`.
- `record r { s: u16 in 0, 512..4096 size of this file  n: u16  x: bytes[n] }` tests 2 of 4 rules,
  where it tests all 4 without the `0`. It lacks `r.s = 512`, `r.s.size` and `no_trailing`. With 508
  more bytes, `00 02 fc 01` is valid, and `01 02 fc 01` breaks only `r.s.size`.
- With `in 512, 1024, 2048, 4096` there, it lacks 1024 and 2048. `00 04 fc 03` and 1,020 more bytes
  is valid. NOTES.md makes each of those values a boundary.
- `record r { o: u16 in 512, 1024, 4096  d: bytes[16] at o }` only has 512, and so lacks even its
  maximum. `00 10` and 4,110 more bytes is valid.
- Seen for each: `the attempt broke r.s.range`, or `r.o.range`.

**3. Padding between an array's items is never tested, if the first item needs none.**

    endian little
    record e { p: align 4  n: u32 in 0..100  d: bytes[n] }
    record r { n: u32 in 0..10  x: e[n] }

- Right: files with padding. `02000000 01000000 61 000000 00000000` is valid, and with `000001` for
  its padding it breaks only `e.p.padding`. With `in 2..10`, every case gets a file.
- Seen: the rule `e.p.padding`, `3 bytes of e.p` and the cut in `e.p` are uncovered, with
  `no such file was found`. The set only has `0 bytes of e.p`, so it doesn't test this alignment.

**4. A wrong size is never tested where the size has only separate values, and its array has wide
items.**

    record r { s: u8 in 8, 16 size of x  n: u8  x: u32le[n] }

- Right: a file for `r.s.size`. `10 02` and 8 more bytes breaks only that rule, by giving the other
  allowed size. No error of just 1 is possible here, but the spec asks for any rule that can be
  isolated, and other faults fall back to a near miss, as `r.s = 4` does for 7.
- Seen: `Uncovered: r.s.size`, with `the attempt broke r.s.range`. A reader that never compares the
  size with the array passes the set.

**5. A plain list of opcodes takes a minute and a half.** The choice goes on to `255: a`.

    endian little
    record a { x: u8 }
    record op { t: u8  b: choice t { 0: nothing  1: a  2: a  … } }
    record r { s: u32 size of this file  n: u32  e: op[n] }

- Right: seconds. README.md says "a second or more" for each 32-bit field, and this has two. With 3
  alternatives it takes 6 s, and reaches the same `r.s` and `r.n`. All 256 take 0.3 s with
  `--max-bytes 4096`, which gives as many files.
- Seen: 17 s with 32 alternatives, and 95 s with 256, on an idle machine. It prints nothing meanwhile.

### For the owner to decide
- Should a header be cut at every field, even where a part is aligned? In
  `m: "ABCD"  v: u8  o: u32  n: u16  f: u8  d: bytes[4] at o align 16`, no file ends in `n` or `f`.
  NOTES.md puts a missing part's offset at the end of the file, and there it isn't aligned. Both
  cuts are listed.
