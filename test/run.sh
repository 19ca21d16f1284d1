#!/bin/sh
# Runs the built program, $PROGRAM, on real files. It starts in an empty folder.
set -eu

# Prints a draft of about 9 MB, some hundred times a long patent, with the given part numbers.
large_draft() {
  echo "A {front element $1}, a {middle element $2}, a {rear element $3} and a {rim $1a}."
  yes "In FIG. 12, elements $4 are 12 to 16 mm behind the rim $1a of the front element $1." |
    head -n 100000
}

large_draft 12 16 14 12-16 > draft.txt
large_draft 10 12 14 '10, 14 and 12' > expected.txt
test "$("$PROGRAM" check draft.txt)" = '4 parts, 0 problems'
"$PROGRAM" list draft.txt | grep -qx '12   front element     200001           1'

# Replacing the draft keeps its permissions, and leaves no other file behind.
chmod 640 draft.txt
"$PROGRAM" renumber draft.txt --in-place 2> changes.txt
cmp expected.txt draft.txt
grep -qx '12a  10a  rim' changes.txt
ls -l draft.txt | grep -q '^-rw-r-----'
test "$(ls -A | wc -l)" -eq 3

# Every conflict is reported, even if they're all on one very long line.
{
  printf '{lens 12}'
  yes ' the mirror 12' | head -n 100000 | tr -d '\n'
} > conflicts.txt
code=0
"$PROGRAM" check conflicts.txt > report.txt || code=$?
test "$code" -eq 1
test "$(tail -n 1 report.txt)" = '1 part, 100,000 problems'

# The digits in a name stay, on however many lines.
signed_draft() {
  echo "A {λ/4 plate $1} and a {3D sensor $2}."
  yes "The λ/4 plate $1 faces the 3D sensor $2, with the plate 4.5 mm from it." | head -n 100000
}

signed_draft 4 3 > signed.txt
signed_draft 10 12 > expected.txt
"$PROGRAM" renumber signed.txt 2> changes.txt | cmp expected.txt -

# A lens table's surfaces keep their numbers, however many rows it has.
table_draft() {
  echo "A {front element $1} and a {stop $2}."
  yes "$(printf '12\t35.2\t4.1\tN-BK7\n14\tInfinity\t2.0\n13\t-61.5\t4.1\tstop\n14\tPlano\tD14')" |
    head -n 200000
}

table_draft 12 14 > table.txt
table_draft 10 12 > expected.txt
"$PROGRAM" renumber table.txt 2> changes.txt | cmp expected.txt -

# A list with hyphens is read as one however long it is, and so is a list with semicolons.
list_draft() {
  echo "A {front element $1} and a {stop $2}, in a 12-element array."
  yes "$1-front element, $2-stop," | head -n 100000
  printf '%s-stop. A stop (' "$2"
  yes "$2; $2';" | head -n 100000
  echo "$2)."
}

list_draft 12 14 > list.txt
list_draft 10 12 > expected.txt
"$PROGRAM" renumber list.txt 2> changes.txt | cmp expected.txt -

# There are 20,000 lenses, $2 apart from $1, each with two surfaces that have the others' names.
family_draft() {
  awk -v start="$1" -v step="$2" 'BEGIN {
    for (i = 0; i < 20000; i++) {
      n = start + i * step
      printf "A {type%dx lens %d} has a {front surface %d of %d} and a {rear surface %d of %d}.\n",
        i, n, n + 1, n, n + 2, n
      printf "The surfaces %d-%d of the lens %d are 12 mm wide.\n", n + 1, n + 2, n
      if (i > 1) printf "Lenses %d-%d are cemented.\n", n - 2 * step, n
    }
  }'
}

family_draft 110 10 > families.txt
family_draft 10 4 > expected.txt
"$PROGRAM" renumber families.txt 2> changes.txt | cmp expected.txt -
"$PROGRAM" list families.txt | grep -q '^200101  *front surface (of 200100)  *2 '

# The first 10,000 lenses are kept by their rear surfaces, and the next passes over them all.
"$PROGRAM" renumber families.txt --start 110 --step 10 $(seq -f '--keep %.0f' 112 10 100102) \
  2> changes.txt | cmp families.txt -

# A family is passed over at once, however wide it is.
echo 'A {lens 10} has a {rim 9000000000000 of 10}, and faces a {stop 5}.' > wide.txt
"$PROGRAM" renumber wide.txt --keep 10 2> changes.txt | grep -q '{stop 9000000000002}'

echo 'The surface 200101 of the lens 110 is flat.' >> families.txt
"$PROGRAM" check families.txt | grep -q ': 200101 belongs to 110 here, but to 200100 at '
