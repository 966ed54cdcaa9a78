# Notes

## Open questions about the spec
None.

## Rules that must always hold
1. Every file labeled valid satisfies all the rules.
2. Every faulty file breaks exactly the rule named, in one place.
3. A file really has each boundary, alternative or fault that its label gives, in whatever order its
   parts lie.
4. Trimming the set never removes the only example of a boundary, an alternative or a fault.
5. A rule without a test is always listed as uncovered, and so is a boundary without an example.
6. No file of mine is replaced or removed, and an old set is never mixed with a new one.
7. A limit that's too large for a file never costs me the nearest valid file that was found, and
   that limit is still listed as uncovered.
8. No test file is larger than `--max-bytes`.
9. What a file that ends exactly can show keeps such a file, even under `allow trailing`.
10. A fault that was only found with `nothing` keeps its file.
11. Every checksum that can be judged is right in every file, except the one that a faulty file's
    label names.
12. A file that breaks a checksum breaks nothing else.
13. A name changes only what the files are called. Their bytes, labels and order are as without it.
14. A faulty file has spare or shared bytes that the layout allows only if no file without them was
    found for that very fault.

## Other rules
- A rule is one clause of the layout, such as one `in` or one `align`, or one that every layout
  implies: the file is complete, nothing trails it, and offsets point at separate parts of it.
- "Exactly the rule named" depends on how reading goes on after a fault, which the lines below
  settle. A reader that trusts a size over the fields inside it should still reject each faulty
  file, but may give another reason.
- A UTF-8 byte order mark at the very start of a layout is ignored, and takes no column.
- A set has no fixed size. Each fault needs a file of its own, so only valid files are shared.
- A layout and a `--max-bytes` always give the same set.
- The boundaries are both ends of each range, or of the type if there's no `in`, each alternative,
  the least and the most padding, and a gap before each part that an offset points at.
- A file only has an alternative if it holds that record. An empty array can only show `nothing`.
- Where a count or an offset serves a choice that has both `nothing` and a record, its faults have
  a tag that names a record, and an item if they can. That goes for every such choice that it serves,
  or failing that for one of them. They only use `nothing` if no such file is found, though the very
  value that was wanted comes before a near miss with a record.
- Such a count, if its highest value is above 0, also has the boundary
  `r.n = 4 (maximum, with records)`, where each of those choices holds that many records. It reads
  so even if 4 is the only value. Out of reach, the set has the nearest count above 0 that was found,
  as `r.n = 3 (nearest found to a limit, with records)`. The plain maximum may still use `nothing`.
- `allow trailing` adds the boundary `a byte follows the last field (allowed)`, in an extra file. It
  has one spare byte, or more if the file's size allows no fewer, or if it also serves a boundary
  that needs more. A file with spare bytes only has another boundary on its label if no file that
  ends exactly has that one.
- Spare bytes are zeros, and as few as the file's size allows, unless they take that size to a limit
  or a faulty value. A fault in a checksum of the file may have an `a` first.
- A fault at the very value that was wanted, with spare or shared bytes, comes before a near miss
  without them. But a fault with `nothing` comes before one with a record and such bytes.
- `allow overlap` adds the boundary `r.d shares bytes with another part (allowed)` for each field
  with `at`. The part shares a byte or more with one that's read before it, and the file may show
  other boundaries too.
- A gap is at least one step of the part's alignment, just before it, that no other part fills,
  whenever that's read. An empty part that's read before it counts as the end of a part, so the gap
  has to come after that. A part with no bytes has no gap.
- The faulty values are those next to an allowed one. A faulty count, size or offset value is true
  of the file, so a count of 17 has 17 items.
- A faulty value above `--max-bytes` gets no near miss once the search has run out of room.
- The nearest value to a limit is taken from all the valid files that were found, whichever case
  they were made for, and from any item or use of the record in them.
- If no file that fits is nearer to a limit than another boundary is, the reason names that one, as
  in `the attempt was larger than --max-bytes; the set has r.n = 0 (minimum)`.
- Rules and boundaries belong to a record's field, and not to each place where the record is used.
- A case is looked for in at most eight of the places where its record is used.
- In an array, the fault goes in the last item. A fault in padding goes in another item if the last
  has none.
- A choice with an unknown tag holds nothing.
- A part whose offset is past the end is left out of the file, and its size isn't judged.
- In a file that ends early, sizes count the bytes that are there, and a missing part's offset is
  the end of the file. An empty part may start there in a valid file too. A part that's read after
  the cut may still be there, if it lies before it.
- Of two parts that overlap, the one that's read later is at fault. The file's own record is read
  first, and then the parts in the order in which their fields were met.
- The bytes between parts may be anything. They're zeros up to the alignment, and 0xEE in a gap.
  In README.md's orders 2 to 4, they're all 0xEE. `bytes` are filled with `a`, except where they're
  shared, or a checksum's fault needs a `b`.
- An offset of 0 is an ordinary offset, and doesn't mean that a part is absent.
- An empty part may start anywhere in the file, even in what's been read. It does where that gives
  its offset a limit or a faulty value, or where its offset doesn't let it follow the part before.
  README.md's Limits have an exception.
- A checksum has no boundaries. Its faults are a wrong lowest bit, a wrong highest bit, and 0 where
  the true value isn't 0. A stored 0 counts only as that last one.
- Where the true value would hide a checksum's fault, the file has another count, tag or gap, or one
  plain integer has its next allowed value, or one `bytes` ends in `b`.
- Every other checksum is right for the bytes as they are, fault included. In a file that ends early
  it covers the bytes that are there.
- A checksum that's cut short isn't judged, and what's there of it is zeros. Nor is one of a part
  whose offset is past the end, or missing from the file. That one holds the checksum of no bytes.
- Checksums of `this file` in different alternatives of one choice don't cover each other, unless
  that choice can occur twice.
- A record that only a faulty count repeats may have a checksum of `this file`, as the trailer may in
  `n: u8 in 0..1  t: trailer[n]`. That count's fault is listed as uncovered if no file is found.
- A checksum costs no other rule or boundary its file, except for such a count, and where parts
  overlap. A file in which shared bytes spoil a checksum is dropped, and its case is listed.
- By rule 6, `--name png` refuses a folder that holds any part of a set named `png`, even if none of
  the new files would have the same name. The exit code is 2, and nothing is written.
- A part of that set is anything in the folder itself that's called `png-expected.tsv`,
  `png-uncovered.tsv`, `png-N-valid.bin` or `png-N-faulty-RULE.bin`, where N is any digits and RULE
  has no hyphen. So `png-notes.txt` isn't, and nor is a file of `png-small`, `png-2` or a set with no
  name.
- Runs that share a folder take turns, whatever their names.
