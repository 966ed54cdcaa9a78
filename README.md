# boundary-cases
boundary-cases makes test files for a program that reads a binary format. You describe the format in
a short *layout*. It writes valid files that sit at the format's limits, and faulty files that each
break exactly one rule. Sizes, offsets, padding and checksums are repaired around each fault, so your
reader has only that one reason to reject the file.

## A first example
In this format, a packet is the letter `P`, a length from 1 to 4, and that many bytes. Run these
commands in the project's folder. They build the program, save the layout and make its files.
```sh
stet build
cat > tmp/packet.layout <<'END'
record packet {
  start:  "P"
  length: u8 in 1..4
  data:   bytes[length]
}
END
tmp/main tmp/packet.layout tmp/packets
```
The last command prints a summary:
```
Files: 2 valid, 8 faulty
Rules tested: 4 of 4
Boundaries and faults without a file: 0
```
The folder tmp/packets now holds the ten files, and `expected.tsv` there says what your reader should
do with each. These are its first rows:

| file | expected | rule | tests |
|-|-|-|-|
| 01-valid.bin | accept | - | packet.length = 1 (minimum) |
| 02-valid.bin | accept | - | packet.length = 4 (maximum) |
| 03-faulty-packet.start.magic.bin | reject | packet.start.magic | byte 0 of packet.start is wrong |
| 04-faulty-packet.length.range.bin | reject | packet.length.range | packet.length = 0 (below the minimum) |
| 05-faulty-packet.length.range.bin | reject | packet.length.range | packet.length = 5 (above the maximum) |

The fifth file is `50 05 61 61 61 61 61`. It really has five bytes of data, so only its length is
wrong. The other five files end too early or too late. There are two larger layouts in examples/.

## How a set is made
All that one run writes is a *set*. The program first lists the layout's *rules*, such as that a
length is in its range, and the *cases* that would test them. A case is either a *boundary*, which is
a limit or an alternative that a valid file can have, or a *fault*, which is one way to break a rule.

Next, *the search* looks for a file for each case. It builds one, and changes its counts, tags and
gaps until it has that case and no other fault. Each file then goes to the *reference reader*, which
is the program's own reader, and sees only the layout and the bytes. What it finds
becomes the file's *label*, or row in `expected.tsv`. Last, the set is *trimmed* of each file that
only shows what others do.

The search can miss a case, and some cases are impossible. So a second list, `uncovered.tsv`, has
each rule, boundary and fault that has no file, and what was in the way. Where a limit is out of
reach, the set has the nearest value that was found.

## Running it
    tmp/main LAYOUT FOLDER [--max-bytes N] [--name NAME]

The folder has to be new or empty, unless the set has a name. `expected.tsv` is written last, so a
folder without it is unfinished. It's written even if no valid file was found, so check the exit code
too.

| Exit code | It means |
|-|-|
| 0 | The set was saved, even if some rules are uncovered. |
| 1 | The layout has a mistake, or no valid file was found. |
| 2 | The command line is wrong, or there's a problem with a file or the folder. |
| 101 or 141 | The set was saved, but the summary couldn't be printed. |
| 102 | Memory ran out. |

### The largest file
No test file is larger than `--max-bytes N`, which is 1 MiB by default. Where that keeps a count, a
size or an offset from its limit, a valid file has the nearest value found that fits, such as
`r.n = 1048572 (nearest found to a limit)`, and the limit stays in `uncovered.tsv`. So each 32-bit
length may add a file of about that size, and a lower N makes a smaller set sooner.

### Several sets in one folder
    tmp/main examples/png.layout tmp/inputs --name png
    tmp/main examples/pack.layout tmp/inputs --name pack

`--name NAME` puts NAME and a hyphen in front of every file, as in `png-01-valid.bin`,
`png-expected.tsv` and `png-uncovered.tsv`. The `file` column gives those names, and all else in the
set is as without it. NAME is a lowercase ASCII letter, and then up to 31 lowercase letters, digits,
`_` or `-`.

The folder may then hold notes, subfolders and other sets, such as `png-small` beside `png`. But if
it has any file of an earlier set of the same name, even an unfinished one, the run writes nothing,
names that file and exits with 2. To make a set again, remove its old files first. Take care, since
`png-*` also matches the files of `png-small`.

## Layouts
A layout is a list of records, each made of fields. In this one, a tag selects the body, and an
offset says where it lies.
```
endian big

record text {
  length: u8 in 1..40
  chars:  bytes[length]
}

record message {
  magic: "MSG\x01"
  size:  u16 size of this file
  kind:  u8
  start: u8
  body:  choice kind { 0: nothing  1: text } at start align 4
}
```
A record can use those above it, and the last one is the whole file. `#` starts a comment. A field
is `name: TYPE`, and then any of the other clauses below, in this order. Its rules have names such as
`text.length.range`. A field with `at` is called a *part*.

| Write | It means | Rule |
|-|-|-|
| `u8`, `u16`, `u24` … `u64`, `i8` … `i64` | An integer. It follows the `endian` above it, unless it's written as `u16le` or `u16be`. | |
| `bytes` | Any bytes. It needs a count. | |
| `"MSG\x01"` | Exactly these bytes. `\xNN` is the only escape. | `magic` |
| `align 4` | Zeros, up to a multiple of 4 from the start of the file. It takes no other clauses. | `padding` |
| `text` | A record. | |
| `choice kind { 0: nothing  1: text }` | The record that the tag `kind` selects. | `tag`, of `kind` |
| `[8]`, `[length]` | That many of the type. | |
| `in 1..40, 0xff` | The integer has one of these values. A range includes both ends. | `range` |
| `size of body`, `size of a..b`, `size of this record`, `size of this file` | A single integer is the size of that, in bytes. | `size` |
| `checksum crc32 of a..b` | A single unsigned integer is the checksum of the bytes that such a size would count. It has no `in`. | `checksum` |
| `at start`, `at start from this record` | The field lies at that offset from the start of the file, or of its record, and takes no room in the record. It can't start past the end of the file, or share a byte with another part. | `in_bounds`, `separate` |
| `align 4`, after `at` | It starts at a multiple of 4 from the start of the file. | `aligned` |

A count, a tag or an offset is a single integer, earlier in the same record and without `at`. It
can't also be a size, a checksum or another of those, and only a count can serve several fields.
Only a tag can be signed, and it has no `in`.

Two more rules are about the whole file: `complete` says that it doesn't end early, and
`no_trailing` that nothing follows its last part. The lines `allow trailing` and `allow overlap`
remove `no_trailing` and `separate`, and each adds valid files that use what it allows: an extra one
in which bytes follow the last field, and one in which each part shares bytes with another. Any other
boundary or fault may use them too, so spare bytes take a `u8 size of this file` to 255. But a faulty
file only has spare or shared bytes if no file without them was found for that very fault.

An empty part may point back into the file, so its offset can get a limit of 0. Where a choice has
both `nothing` and a record, the faults of its count and its offset name a record if they can. Its
highest count gets a file that holds that many, as `r.n = 4 (maximum, with records)`.

There are no bit fields, recursive records, or arrays without a count.

### Checksums
This is the end of examples/png.layout:
```
record png {
  signature: "\x89PNG\x0d\x0a\x1a\x0a"
  length:    u32 size of data
  kind:      "IHDR"
  data:      header
  crc:       u32 checksum crc32 of kind..data
}
```
The file with a width of 0 has the right CRC for that width, so a reader can only refuse it for the
width. The same goes for every other fault, and in a file that ends early, a checksum covers the
bytes that are there. The rule `png.crc.checksum` gets three files of its own: with the lowest bit
wrong, with the highest bit wrong, and left as 0 where the true value isn't 0.

| Kind | Field | It means | For `123456789` |
|-|-|-|-|
| `sum` | any | The sum of the bytes, wrapped to the field | 0xDD in `u8` |
| `xor` | `u8` | Their exclusive or | 0x31 |
| `internet` | `u16` | RFC 1071, on big-endian words, an odd end padded with zero | 0xF62A |
| `crc32` | `u32` | As in PNG and ZIP | 0xCBF43926 |
| `crc(POLY, INIT, XOROUT)` | any | A CRC as wide as the field, with numbers as CRC catalogues give them | 0x29B1 for `crc(0x1021, 0xffff, 0)` in `u16` |
| `crc(POLY, INIT, XOROUT, reflected)` | any | The same, with input and output reflected | 0xC25A56 for `crc(0x65b, 0x555555, 0, reflected)` in `u24` |

The value is stored in the field's byte order, and the field can't also be a size. `this file`
includes gaps and spare bytes. A checksum's own bytes count as zeros, and any other checksum counts
as it stands, whether it comes earlier or later. So it's a mistake in the layout if checksums cover
each other, as two of `this file` do, or one in a record that can occur twice.

## Where the parts lie
The file's own record is always read first, and then the parts, in the order in which their fields
were met. They may lie in another order, and these are tried:
1. One after another, in the order of reading.
2. If that misses a case, the part that has to end soonest goes first, going by its size and its
   highest offset. Each gets the first free place that its offset allows, which may be before a part
   that's already there, even the one that points at it. So a name with a `u8` offset follows its own
   item, and comes before a large image.
3. If some parts then have no place, they go first and the rest follow as before. That's done up to
   seven times, and less often in a file with over a thousand parts.
4. Under `allow overlap`, the parts that have no place in the second order share bytes with others.

In 2 to 4, a part whose offset counts `from this record` is placed after that record, and one that's
to be cut or to overlap is placed after those that are read before it. A gap is judged by where the
parts lie, so bytes that another part fills are never one.

## Limits
The search isn't exhaustive. These cases are listed as uncovered, though they can be made by hand:
- A count can miss its minimum where a part after its array has a lowest offset, as `r.n = 0` does in
  `o: u8 in 40..123  n: u8  d: bytes[n]  x: u8 at o`.
- An empty part's offset can miss its limits where another offset has a minimum, as `r.o = 0` does in
  `n: u8 in 0..5  o: u8 in 0..72  d: bytes[n] at o  p: u8 in 16..64  e: u8 at p`.
- A wrong size is only ever off by 1. So `s: u8 in 8, 16 size of x  n: u8  x: u32le[n]` gets no file
  for `r.s.size`.
- A header isn't cut at every field where a part is aligned. A missing part's offset is the end of
  the file, and that has to be aligned too.
- A case can be missed if several exact sizes or offsets have to agree at once, or if a record has to
  move so that an offset `from this record` is aligned.

A case is also only looked for in up to eight of the places where its record is used.

Some layouts take much time or memory:
- At the default `--max-bytes`, each 32-bit count, size or offset around an array of small items
  takes a second or more.
- An array of a choice, under a 32-bit count and size, takes longer with each alternative. With 256
  it takes a minute and a half, and prints nothing meanwhile. A lower `--max-bytes` is much quicker.
- A case that's missed at first gets a further search, so a set that lacks some takes longer.
- The whole set is held in memory, which takes about three times its size.

These matter when you use a set:
- An unknown tag may come with a count of 0, as in `t: u8  n: u8 in 0..4  d: choice t { 1: a }[n]`.
  Then no file has an item of an unknown kind.
- A run that finds no valid file exits with 1, but still writes its set and `expected.tsv`. A reader
  that rejects everything passes that set, and it keeps out the next run of that name.
- A run that's killed can leave a hidden file, such as `.png-01-valid.bin.470026b8c92cb837.saving~`.
  `rm png-*` misses it, and a runner that takes every file in the folder would meet it.

## What's proved, and what's tested
In short, it's proved that every label agrees with the reference reader, that trimming loses no case,
and that whatever has no file is listed. That the reference reader is right, and that the search
finds the files that it should, are only tested.

**Checked on every run:** before a file is saved, the program's own reference reader reads its
bytes, and the file is labeled by what that finds.

**These are proved** of every set before it's saved. They go by the reference reader, and by the
program's lists of a layout's rules and cases. The reader and those lists are only tested, and so is
writing the labels and reasons out as text.
- A file labeled valid has no fault. A faulty file has just one, which breaks the rule named. That
  includes wrong checksums.
- A file has each case that its label gives.
- Trimming loses no case that the search found. If a case was found in a file without spare bytes,
  it keeps such a file. The same goes for a fault and shared bytes.
- A faulty file only has spare or shared bytes if each file that the search gave for that very fault
  has some. That the search looks for one without them first is only tested.
- Each file is the only example of something in its label, or the only one without such bytes.
- A rule is listed as uncovered just when no file breaks it, and a case just when no label has it.
  Nothing else is listed, and each listed case has a reason.
- No test file is larger than the `--max-bytes` on the command line.
- Where a boundary has no file, its reason names the nearest value in any valid file that the search
  gave, and the set has that value.

**These are proved too:**
- Each search for a boundary gives the nearest valid file that it built, so long as the reference
  reader accepts that file. That the reader does is only tested.
- Only the set's files and the two lists are saved, and `expected.tsv` only once all the rest are
  saved and synced. No file is ever replaced or removed. This leaves out the hidden file that each
  one is written to at first.
- Nothing is written until the folder has been locked and found empty, or with `--name`, found to
  have neither list of that name. That this is the folder on the command line is only tested.
- With `--name`, each file is saved under NAME, a hyphen and the name that it would have had. The
  test files' bytes and order, and the text of `uncovered.tsv`, don't depend on NAME. That the same
  goes for the labels in `expected.tsv` and for the summary is only tested.
- A file that doesn't begin with NAME and a hyphen isn't counted as part of that set. That the run
  then goes ahead is only tested.
- The values that an `in` allows, and those that it forbids, are worked out correctly from its
  ranges. How they're used to make and judge files is only tested.
- A stored checksum passes just when it equals the true value, and is called "left as 0" just when
  it's 0 and shouldn't be. Working out the true value is only tested.

No proof says that a run finishes, that it saves a set, or that the search finds any file. So
"uncovered" and "no valid file was found" don't mean that no such file exists. Limits, above, has
small layouts where one does.

**These are only tested:**
- The parser and the reference reader follow the table under Layouts, blame the right rule, and find
  the right value, padding, gap, size error, count of records, and spare or shared bytes. They're
  compared with a plain reader on random layouts, with parts in any order, and with a hand-written
  one on examples/pack.layout.
- Each kind of checksum has the right value, and covers the right bytes. Files are built and read
  with the same arithmetic, so it's compared with published values, a bit-by-bit version and zlib.
  Whether checksums cover each other is compared with a plain model, on random layouts.
- A checksum gets its three faults where its data can vary. It costs no other case its file, unless
  parts overlap or a faulty count repeats a checksum of `this file`.
- A layout's rules and cases are all there. On random layouts they're compared with a list that's
  made without the program's code.
- The names of the files, the text of the two lists and the summary are right. On random layouts,
  each row is checked against the file that it names. Whether a reason gives the real cause is only
  tested on simple layouts.
- The search finds the nearest value to a limit, and the highest count of records. On simple layouts,
  with a number in one to eight places, they're compared with those found by counting. On others, a
  nearer value may be possible.
- The search finds files for certain rules and limits, in random layouts of several kinds: those with
  a sized array of a choice, one record under several sizes, sizes inside sizes, alternatives that
  can't fit, empty parts, or entries that may share data. It also does in those with listed sizes or
  offsets, parts in a random order, padding that only some counts give, or a need for spare or shared
  bytes.
- A fault names a record where it can, and keeps its file where only `nothing` will do.
- Under `allow trailing`, the search still looks for each boundary in a file without spare bytes.
- `--name` accepts just the names described above. Any test file of an old set keeps out a new set of
  that name, and the files of `png-small` or `png-1` don't keep out `png`. On random layouts, a named
  set is compared with an unnamed one that the test renames.
- Two runs at once don't mix their sets, and after a crash or a failing disk, a folder that has
  `expected.tsv` has the whole set.
- The program ends and doesn't panic, and nested offsets don't multiply the reference reader's work.

## Finding your way in the code
NOTES.md has the rules that a change has to keep. Check one with `stet prove --thorough` and
`stet test --thorough --scripts`. A run goes through these files in src/:

| Step | Where |
|-|-|
| Read the layout, and list its rules and cases | parser.stet, layouts.stet and cases.stet |
| Decide which searches to run, and plan each | proposals.stet, prospects.stet and plans.stet |
| Look for one case | search.stet, with its moves and its accounts in search/ |
| Build one file for the search | builder.stet, with its stages in builder/ |
| Judge, label and trim the files | reader.stet, labels.stet and examples.stet |
| Put the set together | suites.stet, with what's proved of it in finished.stet |
| Name the files, word the lists and save them | report.stet, names.stet and main.stet |
