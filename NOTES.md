# Notes

## Rules that must always hold
1. Every file labeled valid satisfies all the rules.
2. Every faulty file breaks exactly the rule named, in one place. A checksum is a rule like any
   other, so each one that can be judged is right, unless it's the one fault of its file.
3. A file really has each boundary, alternative or fault that its label gives, in whatever order its
   parts lie.
4. Trimming the set never removes the only example of a boundary, an alternative or a fault, even of
   a fault that was only found with `nothing`.
5. A rule without a test is always listed as uncovered, and so is a boundary without an example.
6. Where a limit is too large for a file, the set has the nearest valid file that was found. That
   file doesn't count as an example of the limit.
7. No test file is larger than `--max-bytes`.
8. A file with spare bytes, or a faulty one with shared bytes, only stands for a boundary or a fault
   if no file without them was found for that very one, even though the layout allows them.
9. None of the user's files is replaced or removed, and an old set is never mixed with a new one.
10. A name changes only what the files are called, and not their bytes, labels or order.

## Other rules
### Layouts and sets
- A UTF-8 byte order mark at the very start of a layout is ignored, and takes no column.
- A layout and a `--max-bytes` always give the same set.
- A set has no fixed size. Each fault needs a file of its own, so only valid files are shared.
- Rules and boundaries belong to a record's field, and not to each place where the record is used.

### How a file is judged
- "Exactly the rule named" depends on how reading goes on after a fault, which the lines below
  settle. A reader that trusts a size over the fields inside it should still reject each faulty
  file, but may give another reason.
- A choice with an unknown tag holds nothing.
- An offset of 0 is an ordinary offset, and doesn't mean that a part is absent.
- A part whose offset is past the end is left out of the file, and its size isn't judged.
- In a file that ends early, sizes count the bytes that are there. A part that's read after the cut
  may still be there, if it lies before it.
- Of two parts that overlap, the one that's read later is at fault.

### Boundaries and faulty values
- The boundaries are both ends of each range, or of the type if there's no `in`, each alternative,
  the least and the most padding, and a gap before each part. A checksum has none.
- A file only has an alternative if it holds that record. An empty array can only show `nothing`.
- A gap is at least one step of the part's alignment, just before it. An empty part that's read
  before it counts as the end of a part, so the gap has to come after that. A part with no bytes has
  no gap.
- The faulty values are those next to an allowed one. A faulty count, size or offset value is true
  of the file, so a count of 17 has 17 items.
- In an array, the fault goes in the last item. A fault in padding goes in another item if the last
  has none.
- A faulty value above `--max-bytes` gets no near miss once the search has run out of room.
- The nearest value to a limit may come from any item or use of the record in a valid file.
- If no file that fits is nearer to a limit than another boundary is, the reason names that one, as
  in `the attempt was larger than --max-bytes; the set has r.n = 0 (minimum)`.

### Choices that have both `nothing` and a record
- Where a count or an offset serves such choices, its faults have a record in every one of them, or
  failing that in one, and an item if they can. But the very value that was wanted, with `nothing`,
  comes before a near miss with a record.
- Such a count only has the boundary `r.n = 4 (maximum, with records)` if its highest value is above
  0. Each of those choices then holds that many records, and the label reads so even if 4 is the
  only value. Out of reach, the set has the nearest count above 0 that was found, as
  `r.n = 3 (nearest found to a limit, with records)`.

### Spare and shared bytes
- The boundary `a byte follows the last field (allowed)` has one spare byte, or more if the file's
  size allows no fewer, or if its file also serves a boundary that needs more.
- Spare bytes are zeros, and as few as the file's size allows, unless they take that size to a limit
  or a faulty value. A fault in a checksum of the file may have an `a` first.
- For the boundary `r.d shares bytes with another part (allowed)`, the part shares a byte or more
  with one that's read before it. The file may show other boundaries too.
- A fault at the very value that was wanted, with spare or shared bytes, comes before a near miss
  without them. But a fault with `nothing` comes before one with a record and such bytes.

### What a file holds
- The bytes between parts may be anything. They're zeros up to the alignment, and 0xEE in a gap.
  In README.md's orders 2 to 4, they're all 0xEE.
- `bytes` are filled with `a`, except where they're shared, or a checksum's fault needs a `b`.
- An empty part may start anywhere in a valid file, even at its end or in what's been read. It leaves
  its turn where that gives its offset a limit or a faulty value, or where its offset doesn't let it
  follow the part before. README.md's Limits have an exception.

### Checksums
- A wrong checksum of 0 only counts as "left as 0", and never as a wrong bit.
- Where the true value would hide a checksum's fault, the file has another count, tag or gap, or one
  plain integer has its next allowed value, or one `bytes` ends in `b`.
- A checksum that's cut short isn't judged, and what's there of it is zeros. Nor is one of a part
  whose offset is past the end, or missing from the file. That one holds the checksum of no bytes.
- Checksums of `this file` in different alternatives of one choice don't cover each other, unless
  that choice can occur twice.
- A record that only a faulty count repeats may have a checksum of `this file`, as the trailer may in
  `n: u8 in 0..1  t: trailer[n]`. That count's fault is listed as uncovered if no file is found.
- A file in which shared bytes spoil a checksum is dropped, and its case is listed.

### Sets that share a folder
- A file of the set `png` is anything in the folder itself that's called `png-expected.tsv`,
  `png-uncovered.tsv`, `png-N-valid.bin` or `png-N-faulty-RULE.bin`, where N is any digits and RULE
  has no hyphen. So `png-notes.txt` isn't one, and nor is a file of `png-small`, `png-2` or a set
  with no name. Any such file keeps out a new `png`, even if no new file would have its name.
- Runs that share a folder take turns, whatever their names.
