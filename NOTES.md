# Notes

## Open questions about the spec

- **How is a first mention marked?** SPEC.md doesn't say. Here it's `{front element 12}`, because
  square brackets already mean paragraph numbers and deleted text in a patent.
- **Which parts does "elements 12-16" mean?** Here it's every marked part from 12 to 16. If one of
  them isn't an element, that's reported. A number that's only in the drawings isn't in the range.
- **May a draft with a conflict be renumbered?** Here it may not, and nor may one with a number that
  could be either a part or something else. The author settles those first.
- **May two parts have the same name?** Here that's reported as one part with two numbers, unless
  one mark introduces both, as in `{spacers 20 and 22}`, or they have letter suffixes.
- **In what order are parts renumbered?** Here it's the order of their marks, as 10, 12, 14 and so on.

## Rules that must always hold

1. My measurements and figure numbers are never renumbered, and nothing but part numbers changes.
2. Each of my parts keeps one number throughout, and two parts never end up with the same number.
3. A letter suffix follows its parent: when 12 becomes 20, 12a becomes 20a.
4. A range means the same parts, in the same order, after renumbering as it did before.
5. If I use a number with two different part names, I'm shown both places, and it's left for me to
   settle.
6. My draft is never left half renumbered or half written.
