# boundary-cases
Makes test files for a binary reader from a description of its format: valid files at the limits,
and faulty files that each break one rule, with sizes, offsets, padding and checksums repaired
around the fault.

    stet build
    tmp/main examples/pack.layout tmp/cases

This prints:

    Files: 11 valid, 46 faulty
    Rules tested: 18 of 19
    Uncovered: pack.table.separate
    Boundaries and faults without a file: 5

The folder has to be new or empty, unless the set has a name. It gets:
- The files, such as `09-valid.bin` and `44-faulty-pack.count.range.bin`.
- `expected.tsv`, with a row for each file: `accept` or `reject`, the rule that it breaks, and what
  it tests, such as `pack.count = 17 (above the maximum)`. It's written last, so a folder without
  it is unfinished. It's written even if no valid file was found, so check the exit code too.
- `uncovered.tsv`, with each rule, boundary and fault that has no file, and what was in the way.
  Where a limit is out of reach, the set has the nearest value that was found.

No test file is larger than `--max-bytes N`, which is 1 MiB by default. Where that keeps a count, a
size or an offset from its limit, a valid file has the nearest value found that fits, such as
`r.n = 1048572 (nearest found to a limit)`, and the limit stays in `uncovered.tsv`. So each 32-bit
length may add a file of about that size, and a lower N makes a smaller set sooner. At the
default, each 32-bit count, size or offset around an array of small items takes a second or more,
and far more if they hold a large choice (see Limits).
The whole set is held in memory, which takes about three times its size.

The exit code is 0 even if some rules are uncovered. It's 1 if the layout has a mistake or no valid
file was found, and 2 for a wrong command line or a problem with a file. It's 102 if memory ran out,
and 101 or 141 if the set was saved but the summary couldn't be printed.

## Several sets in one folder
    tmp/main examples/png.layout tmp/inputs --name png
    tmp/main examples/pack.layout tmp/inputs --name pack

`--name NAME` puts NAME and a hyphen in front of every file, as in `png-01-valid.bin`,
`png-expected.tsv` and `png-uncovered.tsv`. The `file` column gives those names, and all else in the
set is as without it. NAME is a lowercase ASCII letter, and then up to 31 lowercase letters, digits,
`_` or `-`.

The folder may then hold notes, subfolders and other sets, such as `png-small` beside `png`. But if
it has any file of an earlier set of the same name, even an unfinished one, the run writes nothing,
names that file and exits with 2. To make a set again, remove its old files first. Take care, since
`png-*` also matches the files of `png-small`.

## Layouts
```
endian big

record text {
  length: u8 in 1..40
  chars:  bytes[length]
}

record message {
  magic: "MSG\x01"
  size:  u16 size of this file
  kind:  u8
  start: u8
  body:  choice kind { 0: nothing  1: text } at start align 4
}
```
A record can use those above it, and the last one is the whole file. `#` starts a comment. A field
is `name: TYPE`, and then any of the other parts below, in this order. Its rules have names such as
`text.length.range`.

| Write | It means | Rule |
|-|-|-|
| `u8`, `u16`, `u24` … `u64`, `i8` … `i64` | An integer. It follows the `endian` above it, unless it's written as `u16le` or `u16be`. | |
| `bytes` | Any bytes. It needs a count. | |
| `"MSG\x01"` | Exactly these bytes. `\xNN` is the only escape. | `magic` |
| `align 4` | Zeros, up to a multiple of 4 from the start of the file. It takes no other parts. | `padding` |
| `text` | A record. | |
| `choice kind { 0: nothing  1: text }` | The record that the tag `kind` selects. | `tag`, of `kind` |
| `[8]`, `[length]` | That many of the type. | |
| `in 1..40, 0xff` | The integer has one of these values. A range includes both ends. | `range` |
| `size of body`, `size of a..b`, `size of this record`, `size of this file` | A single integer is the size of that, in bytes. | `size` |
| `checksum crc32 of a..b` | A single unsigned integer is the checksum of the bytes that such a size would count. It has no `in`. | `checksum` |
| `at start`, `at start from this record` | The field lies at that offset from the start of the file, or of its record, and takes no room in the record. It can't start past the end of the file, or share a byte with another part. | `in_bounds`, `separate` |
| `align 4`, after `at` | It starts at a multiple of 4 from the start of the file. | `aligned` |

A count, a tag or an offset is a single integer, earlier in the same record and without `at`. It
can't also be a size, a checksum or another of those, and only a count can serve several fields.
Only a tag can be signed, and it has no `in`.

Two more rules are about the whole file: `complete` says that it doesn't end early, and
`no_trailing` that nothing follows its last part. The lines `allow trailing` and `allow overlap`
remove `no_trailing` and `separate`, and each adds valid files that use what it allows: an extra one
in which bytes follow the last field, and one in which each part shares bytes with another. Any other
boundary or fault may use them too, so spare bytes take a `u8 size of this file` to 255. But a faulty
file only has spare or shared bytes if no file without them was found for that very fault.

An empty part may point back into the file, so its offset can get a limit of 0. Where a choice has
both `nothing` and a record, the faults of its count and its offset name a record if they can. Its
highest count gets a file that holds that many, as `r.n = 4 (maximum, with records)`.

There are no bit fields, recursive records, or arrays without a count.

## Where the parts lie
A part is a field with `at`. The file's own record is always read first, and then the parts, in the
order in which their fields were met. They may lie in another order, and these are tried:
1. One after another, in the order of reading.
2. If that misses a case, the part that has to end soonest goes first, going by its size and its
   highest offset. Each gets the first free place that its offset allows, which may be before a part
   that's already there, even the one that points at it. So a name with a `u8` offset follows its own
   item, and comes before a large image.
3. If some parts then have no place, they go first and the rest follow as before. That's done up to
   seven times, and less often in a file with over a thousand parts.
4. Under `allow overlap`, the parts that have no place in the second order share bytes with others.

In 2 to 4, a part whose offset counts `from this record` is placed after that record, and one that's
to be cut or to overlap is placed after those that are read before it. A gap is judged by where the
parts lie, so bytes that another part fills are never one.

## Limits
The search isn't exhaustive. These cases are listed as uncovered, though they can be made by hand:
- A count can miss its minimum where a part after its array has a lowest offset, as `r.n = 0` does in
  `o: u8 in 40..123  n: u8  d: bytes[n]  x: u8 at o`.
- An empty part's offset can miss its limits where another offset has a minimum, as `r.o = 0` does in
  `n: u8 in 0..5  o: u8 in 0..72  d: bytes[n] at o  p: u8 in 16..64  e: u8 at p`.
- A wrong size is only ever off by 1. So `s: u8 in 8, 16 size of x  n: u8  x: u32le[n]` gets no file
  for `r.s.size`.
- A header isn't cut at every field where a part is aligned. A missing part's offset is the end of
  the file, and that has to be aligned too.
- A case can be missed if several exact sizes or offsets have to agree at once, or if a record has to
  move so that an offset `from this record` is aligned.

There are also these:
- An unknown tag may come with a count of 0, as in `t: u8  n: u8 in 0..4  d: choice t { 1: a }[n]`.
  Then no file has an item of an unknown kind.
- An array of a choice, under a 32-bit count and size, takes longer with each alternative. With 256
  it takes a minute and a half, and prints nothing meanwhile. A lower `--max-bytes` is much quicker.
- A case that's missed at first gets a further search, so a set that lacks some takes longer.
- A run that finds no valid file exits with 1, but still writes its set and `expected.tsv`. A reader
  that rejects everything passes that set, and it keeps out the next run of that name.
- A run that's killed can leave a hidden file, such as `.png-01-valid.bin.470026b8c92cb837.saving~`.
  `rm png-*` misses it, and a runner that takes every file in the folder would meet it.

## Checksums
This is the end of examples/png.layout:
```
record png {
  signature: "\x89PNG\x0d\x0a\x1a\x0a"
  length:    u32 size of data
  kind:      "IHDR"
  data:      header
  crc:       u32 checksum crc32 of kind..data
}
```
The file with a width of 0 has the right CRC for that width, so a reader can only refuse it for the
width. The same goes for every other fault, and in a file that ends early, a checksum covers the
bytes that are there. The rule `png.crc.checksum` gets three files of its own: with the lowest bit
wrong, with the highest bit wrong, and left as 0 where the true value isn't 0.

| Kind | Field | It means | For `123456789` |
|-|-|-|-|
| `sum` | any | The sum of the bytes, wrapped to the field | 0xDD in `u8` |
| `xor` | `u8` | Their exclusive or | 0x31 |
| `internet` | `u16` | RFC 1071, on big-endian words, an odd end padded with zero | 0xF62A |
| `crc32` | `u32` | As in PNG and ZIP | 0xCBF43926 |
| `crc(POLY, INIT, XOROUT)` | any | A CRC as wide as the field, with numbers as CRC catalogues give them | 0x29B1 for `crc(0x1021, 0xffff, 0)` in `u16` |
| `crc(POLY, INIT, XOROUT, reflected)` | any | The same, with input and output reflected | 0xC25A56 for `crc(0x65b, 0x555555, 0, reflected)` in `u24` |

The value is stored in the field's byte order, and the field can't also be a size. `this file`
includes gaps and spare bytes. A checksum's own bytes count as zeros, and any other checksum counts
as it stands, whether it comes earlier or later. So it's a mistake in the layout if checksums cover
each other, as two of `this file` do, or one in a record that can occur twice.

## What's proved, and what's tested
**Checked on every run:** before a file is saved, the program's own reference reader reads its
bytes, and the file is labeled by what that finds.

**Proved** of every set before it's saved. These go by the reference reader, and by the program's
lists of a layout's rules and cases (its boundaries, alternatives and faults). The reader and those
lists are only tested, and so is writing the labels and reasons out as text.
- A file labeled valid has no fault. A faulty file has just one, which breaks the rule named. That
  includes wrong checksums.
- A file has each case that its label gives.
- Trimming loses no case that the search found. If a case was found in a file without spare bytes,
  it keeps such a file. The same goes for a fault and shared bytes.
- A faulty file only has spare or shared bytes if each file that the search gave for that very fault
  has some. That the search looks for one without them first is only tested.
- Each file is the only example of something in its label, or the only one without such bytes.
- A rule is listed as uncovered just when no file breaks it, and a case just when no label has it.
  Nothing else is listed, and each listed case has a reason.
- No test file is larger than the `--max-bytes` on the command line.
- Where a boundary has no file, its reason names the nearest value in any valid file that the search
  gave, and the set has that value.

**Also proved:**
- Each search for a boundary gives the nearest valid file that it built, so long as the reference
  reader accepts that file. That the reader does is only tested.
- Only the set's files and the two lists are saved, and `expected.tsv` only once all the rest are
  saved and synced. No file is ever replaced or removed. This leaves out the hidden file that each
  one is written to at first.
- Nothing is written until the folder has been locked and found empty, or with `--name`, found to
  have neither list of that name. That this is the folder on the command line is only tested.
- With `--name`, each file is saved under NAME, a hyphen and the name that it would have had. The
  test files' bytes and order, and the text of `uncovered.tsv`, don't depend on NAME. That the same
  goes for the labels in `expected.tsv` and for the summary is only tested.
- A file that doesn't begin with NAME and a hyphen isn't counted as part of that set. That the run
  then goes ahead is only tested.
- The values that an `in` allows, and those that it forbids, are worked out correctly from its
  ranges. How they're used to make and judge files is only tested.
- A stored checksum passes just when it equals the true value, and is called "left as 0" just when
  it's 0 and shouldn't be. Working out the true value is only tested.

No proof says that a run finishes, that it saves a set, or that the search finds any file. So
"uncovered" and "no valid file was found" don't mean that no such file exists. Limits, above, has
small layouts where one does.

**Only tested:**
- That the parser and the reference reader follow the table above, blame the right rule, and find
  the right value, padding, gap, size error, count of records, and spare or shared bytes. They're
  compared with a plain reader on random layouts, with parts in any order, and with a hand-written
  one on the example.
- The value of each kind of checksum, and which bytes it covers. The builder and the reference reader
  share that arithmetic, so it's compared with published values, a bit-by-bit version and zlib.
  Whether checksums cover each other is compared with a plain model, on random layouts.
- That a checksum gets its three faults where its data can vary, and that it costs no other case its
  file, unless parts overlap or a faulty count repeats a checksum of `this file`.
- That a layout's rules and wanted cases are all there. On random layouts they're compared with a
  list that's made without the program's code.
- The names of the files, the text of the two lists and the summary. On random layouts, each row is
  checked against the file that it names. Whether a reason gives the real cause is only tested on
  simple layouts.
- That the search finds a file. It isn't exhaustive, and tries at most eight of the places where a
  record is used, so something uncovered may still be possible, and so may a nearer value. On simple
  layouts, with a number in one to eight places, the nearest value is compared with one found by
  counting, and so is the highest count of records. Random layouts of several kinds have to get
  certain rules and limits: those with a sized array of a choice, one record under several sizes,
  sizes inside sizes, alternatives that can't fit, empty parts, or entries that may share data. So
  do those with listed sizes or offsets, parts in a random order, padding that only some counts give,
  or a need for spare or shared bytes.
- That a fault names a record where it can, and keeps its file where only `nothing` will do. And
  that under `allow trailing`, the search still looks for each boundary in a file that ends exactly.
- Which names `--name` accepts. That any test file of an old set keeps out a new set of that name,
  and that the files of `png-small` or `png-1` don't keep out `png`. On random layouts, a named set
  is compared with an unnamed one that the test renames.
- That two runs at once don't mix their sets, and what a crash or a failing disk leaves.
- That the program ends and doesn't panic, and that nested offsets don't multiply the reader's work.
