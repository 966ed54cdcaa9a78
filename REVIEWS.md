# Reviews

## 2027-01-08, of 08df2f2
No wrong label, lost file or panic was found. The four bugs are all files that the set lacks, and
each such case is listed in `uncovered.tsv`. README.md says that the search isn't exhaustive, so a
miss only counts here if the layout is small and plain, and a file made by hand shows the case.

### What was tried
- A separate reader, written for this review, agreed with every verdict, rule and labeled value on
  3,000 random layouts, 150 random CRCs, and layouts like WAV, PNG, ZIP, TrueType, ELF and IP. It
  also judged the files made by hand below.
- On 2,000 more layouts: pinning sizes to those of a valid file, and adding checksums or
  `allow trailing`, lost nothing. A higher `--max-bytes` lost one padding boundary, on one layout.
  On others, single bytes were changed to look for cases that were listed as uncovered.
- `--name`: wrong names, names that look like parts of other sets, six runs at once, a run killed
  while saving, a linked folder, and one that holds a pipe, broken links or a name that isn't UTF-8.
- Layouts with CRLF, bad escapes, keywords as names, 3,000 listed values, 1,000 fields and 200
  alternatives. The slowest had 32 arrays, each with a 32-bit count and offset, and took 150 s on a
  busy machine. That's about what README.md warns of.

### Bugs, worst first
**1. "No valid file was found" where the parts can't lie in the order of their fields.**

    endian little
    record r { image_at: u32  name_at: u16
               image: bytes[65536] at image_at  name: bytes[16] at name_at }

- Right: a set with valid files. `16 00 00 00 06 00` and 65,552 more bytes is valid, with the name
  first. No rule gives parts an order, and with the last two fields swapped, it gets 2 valid files.
- Seen: exit code 1, 0 valid files, and `the attempt overflowed r.name_at`.
- So does `record r { a: u8 in 4  b: u8 in 2  x: "XX" at a  y: "YY" at b }`, with 2 of 10 rules
  tested, though `04 02 59 59 58 58` is valid.
- No swap of fields is open to this one, where each name can simply follow its item. It stops at
  `r.n = 32`, and has neither 64 nor 65:

      endian little
      record item { o: u8  name: bytes[8] at o from this record }
      record e { o: u32  i: item at o }
      record r { n: u8 in 1..64  e: e[n] }

**2. A format that needs what it allows gets almost no tests.**

    allow trailing
    record r { m: "FW"  s: u8 in 64..128 size of this file  v: u8 in 1..3 }

- Right: files for the magic, the size and `v`. With 60 zeros after each, `46 57 40 03` is valid,
  `46 57 40 04` breaks only `r.v.range`, `47 57 40 01` only `r.m.magic`, and `46 57 41 01` only
  `r.s.size`. The set's one valid file already has those zeros.
- Seen: 2 of 5 rules tested. Those three are uncovered, and so are `r.v = 3` and `r.s = 128`.
- Likewise `allow overlap  record r { o: u8 in 0  v: u8 in 1..3  d: bytes[2] at o }` lacks `r.v = 3`
  and `r.v.range`, which are `00 03` and `00 04`.
- `allow overlap  record r { o: u8 in 0  p: u8 in 0  d: bytes[2] at o  e: bytes[2] at p }` exits
  with 1 and no valid file, though `00 00` is valid.

**3. A count misses its minimum where a part after its array has a lowest offset.**

    record r { o: u8 in 40..123  n: u8  d: bytes[n]  x: u8 at o }

- Right: a valid file with `r.n = 0`, such as `28 00` and 39 more bytes. That's just a gap before
  `x`, and an empty array is the boundary that a reader is most likely to get wrong.
- Seen: `r.n = 0 (minimum)` is uncovered, with `the attempt broke r.o.range; the set has r.n = 38`.

**4. An empty part's offset doesn't get its limits if another offset has a minimum.**

    record r { n: u8 in 0..5  o: u8 in 0..72  d: bytes[n] at o  p: u8 in 16..64  e: u8 at p }

- Right: a valid file with `r.o = 0`, such as `00 00 10` and 14 more bytes. README.md says that an
  empty part's "offset's limits are tested even if one is 0".
- Seen: `r.o = 0 (minimum)` is uncovered, with `the attempt broke r.p.range; the set has r.o = 10`.

### For the owner to decide
- Should an unknown tag come with an item? For `t: u8  n: u8 in 0..4  d: choice t { 1: a }[n]`, the
  tag's faulty files are `00 00` and `02 00`, with a count of 0. A reader that looks at the tag for
  each item accepts both, and what it does with an item of an unknown kind is never tested.
- Should a run that finds no valid file write `expected.tsv`? It exits with 1, but leaves what looks
  like a finished set, which a reader that rejects everything passes. In a shared folder the test
  runner would pick it up, and it keeps out the next run of that name.
- Should spare bytes take a file's size to its limit? With `allow trailing` and a plain
  `s: u8 size of this file` in a 4-byte record, the set stops at `r.s = 5`, though 255 is valid.
- A killed run can leave a hidden file, such as `.p-0032-valid.bin.470026b8c92cb837.saving~`, which
  `rm p-*` misses. A runner that takes every file in the folder would meet it.

Two gaps that the owner has already accepted behave as NOTES.md says: padding that's only in a
record's ninth place, and a faulty count that repeats a checksum of `this file`. Both are listed.
