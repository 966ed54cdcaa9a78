# Notes

## Open questions about the spec
- SPEC.md gives no layout language, so this program has its own, which README.md describes.
- What is "a rule"? Here it's one clause of the layout, such as one `in` or one `align`, plus the
  rules that every layout implies: the file is complete, nothing trails it, and offsets point at
  separate parts of it.

## Rules that must always hold
1. Every file labeled valid satisfies all the rules.
2. Every faulty file breaks exactly the rule named, in one place.
3. A file really has each boundary, alternative or fault that its label gives.
4. Trimming the set never removes the only example of a boundary, an alternative or a fault.
5. A rule without a test is always listed as uncovered, and so is a boundary without an example.
6. No file of mine is replaced or removed, and an old set is never mixed with a new one.
