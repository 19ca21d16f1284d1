# Reviews

Bugs 4, 6, 7, 10, 12, 13 and 14 below are still open. The others are fixed. The owner has settled three of
the questions: a number before a tolerance is reported, and kept families that overlap and rows with no
name stay as they were.

## 2027-01-07, of bfbb557

I tried about 120 sentences, tables and lists of parts in the built program, and the gaps that README.md
and NOTES.md name. I also tried odd values of `--keep`, owners' suffixes, links, pipes, a full disk, CR LF
with a byte-order mark, and drafts of up to 4.5 MB (1.4 s). On 2,500 random drafts with families, ranges
and `--keep`, renumber agreed with a model that I wrote from the rules. I found no fault in numbering,
`--keep`, saving or speed. The bugs are all in reading the draft.

### Bugs, worst first

In each, `check` finds 0 problems and `renumber` exits with 0. The options are the defaults unless they're
given, and the rules are those of NOTES.md.

**1. A measurement is renumbered.**

    A {stop 14} faces a {sensor 24}.
    The sensor 24, 24 by 36 mm, is flat.

It should give "The sensor 12, 24 by 36 mm", or report the second 24, since SPEC.md says that measurements
are never renumbered. It gave "The sensor 12, **12** by 36 mm". "The spacers 30 and 32, 30 by 40 mm each"
loses its size in the same way. "24 x 36 mm" is left alone, as it should be.

**2. The first entry in a list of parts keeps its old number, under a heading that ends with "drawings" or
"figures".**

    A {lens 12} faces a {stop 14}.

    REFERENCE NUMERALS IN THE DRAWINGS
    12 lens
    14 stop

The entries should become "10 lens" and "12 stop", or the 12 should be reported, since each part keeps one
number throughout. They became "**12** lens" and "12 stop", so the list gives two parts one number. "12: lens"
under "Reference signs in the figures" is missed too. With a blank line after the heading, it's right.

**3. An entry in a list of parts keeps its old number, if its name starts like a unit.**

    A {C mount 12} holds a {lens 14}.

    12 C mount
    14 lens

The entries should become "10 C mount" and "12 lens", or the 12 should be reported, since the line is just a
part's number and its whole marked name. They became "**12** C mount" and "12 lens". It's the same with a tab
after the number, and for an `{X stage 22}`, an `{HR coating 26}` and a `{foot 28}`. "12: C mount" is right.

**4. Numbers after joined names are left behind, where they'd be reported after a plain name.**

    A {first lens 12}, a {second lens 14} and a {third lens 16} follow.
    Making the first to third lenses 12-16 in high index glass helps.

The range should become 10-14 or be reported, as it is in "the lenses 12-16 in wide angle use". NOTES.md
says that a part's own number is reported before such an "in". It stayed **12-16**, though the lenses are
now 10, 12 and 14. These second lines are left as they are too, with `--start 100`:
- "The first to third lenses 12-16 in wide angle use are close."
- "The first and second lenses are 12 and 14."
- "The first and second lenses [12, 14] are glass."

**5. A table of tolerances keeps its old part numbers.** There's a tab between the cells.

    A {lens 12} faces a {stop 14}.

    Part	Decenter
    Lens 12	±0.02 mm
    Stop 14	±0.1 mm

The rows should become "Lens 10" and "Stop 12", or be reported, since each number follows its own part's
name and the tolerance is in another cell. They stayed "Lens **12**" and "Stop **14**", and 12 is now the
stop. NOTES.md lets "12 ± 1" pass as a measurement, but no owner would read this table so. With "+/-0.02 mm"
after several spaces, the number is reported.

**6. Half of a range is renumbered, if the line breaks before its dash.**

    A {first lens 12}, a {second lens 14} and a {third lens 16} follow.
    The lenses 12
    -16 are glass.

It should give 10 and -14 or a report, by rule 4. On one line, "lenses 12 -16" is renumbered as a range. It
gave "The lenses 10" and "**-16** are glass". An en dash does the same.

**7. A mark with "a first and a second" gets the wrong names, and hides a conflict.**

    There are {a first and a second lens 12 and 14}.
    The second lens 12 is flat.

Line 2 should be reported with the mark, as it is after `{first and second lenses 12 and 14}`, or else the
mark should be refused. Nothing was reported, and `list` calls 12 "**first second lens**" and 14 "a second
lens".

### For the owner to decide

README.md or NOTES.md allows each of these, and I saw each happen. All but the last pass with no report.

- **A measurement or a count changes** if it follows a part's name and has its number: "the stop 18 focal
  lengths away", "the stop 18 turns", or an unlisted unit such as "18 mmφ". So does a formula's number in
  "x = 2 for the stop (18)", a surface's in "18 r = 35.2" after a line that ends with "stop", and the 18
  before a line "mm: too far".
- **A table with part numbers in a column keeps the old ones,** if its rows have decimals and no names, as
  "12  35.2" has under "Lens  Focal length". They may then point to other parts. README.md's limits
  only mention a row with another name. Should a row that starts with a part's number be reported, if
  it isn't a lens table's?
- **A part's number stays before a word that's also a unit:** "the lens 12 HR coating", "the stop 18 min.
  diameter" and "the stop 18 degree of opening".
- **A part's number stays where it looks like a value or a citation:** "the doublet (12+14)", "the interface
  12/14", "more power than 14", "the contrast of 18", and "In the drawings 12 denotes the lens".
- **A wrong name isn't reported, and its number stays,** in "the mirror 14 in high vacuum" if 14 is a stop,
  and in "(12) mirror" or a row "Prism 12  35.2  4.1" if no mark has that noun. A wrong "λ/8 plate 12" is
  renumbered.
- **"Lens 12 through lens 14" isn't a range,** so it can lose a part. With lenses marked in the order 12, 14
  and 13, it becomes "lens 10 through lens 12", and the old 13 is now 14.
- **A wrong owner isn't reported** in "the second lens 120 has a surface 111", "the edge 111a of the second
  lens 120", or "the surface 111 of the lens 120b" if 120b has no mark.
- **Two kept families are refused if one lies among the other's numbers,** though the ticket lets any marked
  part be kept. That's the open question in NOTES.md.

## 2027-01-07, of 4ce1082

I looked where the review above didn't, with about 270 small drafts in the built program: primes and long
suffixes, other ways to write a size, a range or a list of parts, lens tables with a column for the type,
and names with several words. I also tried file modes, hard links, odd paths and the program piped into
itself, and 21 shapes of large draft, such as one long line, an embedded picture and a chain of 2,000 owners.
I found no fault in saving or in writing out a range. The large drafts took under 3 s, but for one that no
author would write: 220 KB of "plate/plate/…" and the like beside a `{λ/4 plate 16}` took 7.5 s, and 880 KB
over 20 s. The code hasn't changed, so the seven bugs above are still open. These are numbered after them.

### Bugs, worst first

In each, `check` finds 0 problems and `renumber` exits with 0, with the default options. The rules are those
of NOTES.md.

**8. A suffix doesn't follow its parent, if it's a prime or is longer than one letter.**

    A {lens 12} faces a {stop 14}.
    A camera has a lens (12; 12') and a stop (14; 14').

It should give "(10; 10')" and "(12; 12')", or report both primes, by SPEC.md and rule 3. It gave "a lens
(10; **12'**) and a stop (12; **14'**)", so the lens's 12' now reads as a variant of the stop. These second
lines keep their old suffixed numbers too, though "edges 12a and 12b" and "the lens 12'" are reported:
- "The lens 12 (12') is glass."
- "The stop 14 moves to the place shown at 14'."
- "The lens 12 has edges 12a1 and 12a2." No unit looks like these, or like the 12a' of "shown at 12a'".

**9. A measurement is renumbered, though it has a listed unit.**

    A {lens 12} rests on a {spacer 20}.
    Use a spacer 20 to less than 25 mm long.

The 20 should stay or be reported, as it is in "20 to about 25 mm", since SPEC.md says that measurements are
never renumbered. It gave "a spacer **12** to less than 25 mm long". So do these, before "long":
- "20 to approx. 25 mm", "20...25 mm" and "20 (+0.1, -0.2) mm";
- "20～25 mm" and "20∼25 mm" (U+FF5E and U+223C), though "20~25 mm" is left alone;
- "20 in (508 mm)".

After `A {stop 14} faces a {sensor 24}.`, `It suits a sensor 24*36 mm in size` gets `12*36 mm`, and
"It suits sensors 24 by 36 mm in size" becomes "**12** by 36 mm". "A sensor 24 by 36 mm" is reported.

**10. A surface's number in a lens table is renumbered.**

    A {lens 12} faces a {stop 14}.

    | No. | Type   | Radius   | Thickness |
    | 13  | Sphere | 35.2     | 4.1       |
    | 14  | Stop   | Infinity | 2.0 mm    |

The 14 should stay or be reported, by rule 8. It became **12**, so the surfaces run 13, 12. It's the same
with "D14" or "2" for the thickness, though with "2.0" it's reported. A table with commas has the fault too:
a row "14,Infinity,2.0" after a row "13,35.2,4.1,stop" becomes "**12**,Infinity,2.0".

**11. A whole list of parts keeps its old numbers.**

    A {lens 12} faces a {stop 14}.

    In the figures: 12-lens; 14-stop.

It should give "10-lens; 12-stop" or a report, since each part keeps one number throughout. With en dashes,
or "12: lens", such a list is renumbered. It stayed "**12**-lens; **14**-stop", and 12 is now the stop. So
does a list with one entry on each line, if they're written in one of these ways:
- "12-lens;" and "14-stop.";
- "·", a tab and "12 lens", as a word processor's bullets may be pasted ("•" is right);
- "+ 12 lens" or "-12 lens" ("- 12 lens" is right).

A key is half renumbered: "FIG. 1 is a section, where 12 = lens, 14 = stop." becomes "where **12** = lens,
**12** = stop".

**12. A part's number is left behind in a plain sentence.**

    A {first lens 12}, a {second lens 14} and a {third lens 16} follow.
    The lens 12 in FIG. 1 and 14 in FIG. 2 are glass.

The 14 should become 12 or be reported. "FIG." is singular, and NOTES.md says that a number with no name is
reported if a part has it. It gave "The lens 10 in FIG. 1 and **14** in FIG. 2", and 14 is now the third lens.
The bold numbers in these second lines stay too:
- "In the figure, **12** and **14** denote lenses." With "are" for "denote", they're reported.
- "Light crosses the lenses 12 -> **14** -> **16**."
- "The lenses 12 and preferably **14** are glass."
- "The first lens L1" before a line "(**12**) is glass." On one line, it's reported.

**13. Two names for one number aren't reported.**

    A {first collimating lens 12} faces {relay optics 14}.
    The first focusing lens 12 is flat.

Line 2 should be reported with the mark, by SPEC.md and rule 5. NOTES.md says that a shortened name mustn't
add a word, and only excuses words further from the noun. "The focusing lens 12" is reported, but this
passed and was renumbered, as "the thin focusing lens 12" was.

**14. A part's number stays straight after its own name, before a typed dash or a colon.**

    A {lens 12} faces a {stop 14}.
    The lens 12--3 mm thick--is glass.

The 12 should become 10 or be reported, by rule 2, as it is with "—" for "--". It stayed **12**, which is now
the stop. So did the 12 of "Thickness of lens 12:3.5 mm". README.md leaves these out of what's proved, but no
owner would read either 12 as a length.

### For the owner to decide

README.md, NOTES.md or a test allows each of these, and I saw each pass with no report.

- **A part's number stays before a tolerance in a sentence:** "Tilt the lens 12 ±2° about its axis" and
  "Shift the lens 12 +/-2 mm". This is bug 5's form, but here either reading is possible. Should it be reported?
- **It stays in** "They are in the order 12, 16, 14" and "Referring to FIGS. 1-3, 12 is the first lens". So
  it does in a row with decimals, even just before its own name, if anything comes first: "L1  12  lens  4.1"
  or `| **12** | lens | 4.1 |`.
- **A value changes** in "a grating 600 lines/mm in pitch" if the grating is 600, though "lines per mm" is
  reported. So it does in "f stop 14", and in a row "Stop<tab>14" under "Part<tab>Diameter (mm)".
- **A lens table's row with no radius,** such as "14  Stop" between the surfaces 13 and 15, is renumbered as
  an entry in a list of parts.
- **Two names pass if each adds a word to the whole marked name:** after `{lens 12}`, "the crown lens 12
  faces the flint lens 12". So does another describing word before a plural, as in "the focusing optics 14"
  for `{relay optics 14}`.
- **A mark's joined names are only told apart for two single words.** After `{first to third lenses 12, 14
  and 16}`, both "the first lens 12" and "the third lens 12" pass. After `{object side and image side surfaces
  12 and 14}`, so does "the image side surface 12".
- **The list respells the name in a mark with several numbers:** `{IR filters 12 and 14}` gives "ir filter",
  and `{niches 16 and 18}` gives "nich".
