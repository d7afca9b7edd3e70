# foamfit

foamfit helps a case shop cut foam trays for tool kits. You give it a catalog of cutouts and a list
of a kit's parts, and it prints a cut sheet. Each part gets the smallest cutout that leaves 3 mm on
every side, and is turned if it has to be. If you give a tray's size, the sheet also says where each
pocket goes.

## A first sheet
**Every size that you write is a whole number of tenths of a millimetre,** so 185 mm is `1850`. The
sheet gives sizes in millimetres.

The catalog lists the cutouts, each with its number, its shape and its size. This is
testdata/catalog.txt:

```
# Sizes are in tenths of a millimetre.
101 rectangle 1060  460
102 rectangle  400 2200
103 rectangle 2600  900
104 rectangle  800 1100  # The same area as 102.
201 circle     560
202 circle    1200
```

The kit is a CSV file with a row for each part. This is testdata/kit.csv:

```
name,length,width
pliers,1000,400
screwdriver,2100,300
tape measure,400,300
hacksaw,4200,1300
```

From the top of the project, build the program and run it on those two files. The build needs Stet
and a C compiler. To install the program somewhere else, copy the whole of out/.

    stet release -o out/foamfit
    out/foamfit testdata/catalog.txt testdata/kit.csv

It prints this sheet:

```
Placed: 3 parts
Part          Size (mm)     Turn  Cutout  Shape (mm)
pliers        100.0 x 40.0     0     101  rectangle 106.0 x 46.0
screwdriver   210.0 x 30.0    90     102  rectangle 40.0 x 220.0
tape measure  40.0 x 30.0      0     201  circle 56.0

Too large: 1 part
Part     Size (mm)
hacksaw  420.0 x 130.0
```

Sizes are length x width, and a part is centred in its cutout. Turn is in degrees, and at 0 the
part's length lies along the cutout's length. The smallest cutout is the one with the least area,
and a tie goes to the lower number. A part that no cutout fits is listed as too large.

## Writing the files
A size is from 1 to 2,147,483,647. One with a decimal point is refused, even `185.0`.

**The catalog** has a line for each cutout, which is either `NUMBER rectangle LENGTH WIDTH` or
`NUMBER circle DIAMETER`. No two may have the same number, and `#` starts a comment.

**The kit** needs the headings `name`, `length` and `width`, and may have a `quantity` too. They can
be in any order, with any capitals. Any other heading is ignored, even `qty` or `Quantity (pcs)`.

A quantity gives a row from 1 to 1,000 pieces, just as that many copies of the row would. Each piece
is a part, with its own row on the sheet. A blank quantity is 1, and one with a decimal point is
refused.

## Round parts
For a socket or a roll of tape, write its diameter as the length, and `round` as the width. This kit
has two sockets that are 26 mm across:

    name,length,width,quantity
    socket 19,260,round,2

On the sheet, each has the Size `round 26.0` and the Turn 0. A round part fits a circle that's at
least 6 mm wider than it is, and gets the narrowest, with a tie going to the lower number. But like
any part it gets the smallest cutout that fits, so **it gets a rectangle if that has less area, or if
no circle is large enough.** Both sides of the rectangle have to be at least its diameter plus
6 mm.

## Trays
To lay the pockets out on trays of 300 x 200 mm, add `--tray`:

    out/foamfit testdata/catalog.txt testdata/kit.csv --tray 3000x2000

```
Placed: 3 parts on 1 tray (300.0 x 200.0 mm, walls 10.0 mm)

Tray 1: 3 parts
Part          Size (mm)     Turn  Cutout  Shape (mm)              X (mm)  Y (mm)
pliers        100.0 x 40.0    90     101  rectangle 46.0 x 106.0   240.0    10.0
screwdriver   210.0 x 30.0     0     102  rectangle 220.0 x 40.0    10.0    10.0
tape measure  40.0 x 30.0      0     201  circle 56.0               10.0    60.0

Too large for the tray: 0 parts

Too large: 1 part
Part     Size (mm)
hacksaw  420.0 x 130.0
```

`--tray` gives the foam's length and width. `--wall` gives the least foam to leave around a pocket,
and is 100 if it's left out. It needs `--tray`. Each is in tenths of a millimetre, in digits alone,
from 1 to 2,147,483,647.

Each part gets the same cutout as it does without a tray. Its pocket takes up a box, which is the
rectangle itself or the square around a circle. X runs along the tray's length and Y along its
width, and the sheet gives the box's corner with the least X and Y. Shape is the pocket as it lies,
with its size along X first. Turn is 0 if the part has its clearance with its length along X, and
otherwise 90.

A spot is free if the box would be at least the wall from each edge, and from each other box along X
or along Y.
1. Boxes are laid one at a time, largest area first, with ties in the kit's order.
2. Each goes on the first tray that has a free spot for it either way round, or starts a new one.
3. It takes the spot with the least Y, and then the least X. If it can lie both ways there, its
   longer side goes along X.
4. If it fits an empty tray neither way round, the part is too large for the tray, even if a larger
   cutout would have fitted. Its Shape is then as the catalog gives it.

**This won't always use the fewest trays.**

## Exit codes
The cutouts come from an older C library, in cutcat/, which foamfit asks about each size of part. If
that library crashes, foamfit reloads the catalog and asks again, with five tries for each question.

| Exit code | Meaning |
|-|-|
| 0 | The sheet was printed, even if some parts are too large, or the library crashed or hung. |
| 1 | The library kept failing, or the catalog's file changed as it was being loaded or before it was reloaded. There's no sheet. |
| 2 | The command line, the catalog or the kit is wrong, or can't be read. Or the library's process crashed as it first started, or couldn't start. There's no sheet. |
| 3 | The sheet couldn't be written. |
| 101 | The library crashed while it was first loading the catalog. There's no sheet. |

## How long it takes
**Picking cutouts** takes time in proportion to the catalog's cutouts times the kit's different
sizes. More pieces of a size add next to nothing, wherever they are in the kit. With 109,200 cutouts,
each size takes about 0.02 seconds. So 2,000 pieces take 0.2 seconds if they have two sizes, 2 seconds
if they have 100, and 40 seconds or so if they all differ.

**Laying out trays** adds up to a second or two for 2,000 pieces, whatever the catalog. That time
grows with the square of the kit or faster, so 20,000 on one tray take a minute or more.

## Rare cases
In the files:
- A width is a size or the word `round`, whatever its capitals. Any other word is refused, and so is
  a blank width, or `round` as a length.
- The four headings match by their visible characters alone, so spaces and invisible characters are
  left out, wherever they are. A kit that has one of the four twice is refused.
- A row is one line. A kit is refused if any cell has a line break in it, even a heading or a note,
  since a long note can't be told from two ditto marks (`"`) with parts between them.
- A file that's been cut short may go unnoticed. A last line needs no line end, so `1300` that's cut
  to `13` is read as 13. An empty catalog is valid, and makes every part too large.

In the library:
- It may read only the file that had the catalog's name when it started. So if you save the catalog
  by a rename just then, as many editors do, you may get exit code 1 and a message that the file has
  changed, even if its cutouts haven't. Run the command again.
- There's no time limit. If the library hangs, foamfit waits for it, though only for ten seconds once
  the sheet is printed.
- If it doesn't start, the message begins `stopped: the foreign module src/catalog can't start`, and
  your files aren't at fault. That happens before any of foamfit's own code runs, so foamfit has no
  say in the exit code.

## What's proved
`stet prove` proves these rules for every input. They start from the parts as they were read from the
kit, and from the cutouts that the C library lists.

Cutouts:
- A placed part has at least 3 mm of clearance on each side, at the turn that it's given, and a
  round one has it all the way round. Either can slide 3 mm in any direction and stay in its cutout.
- A turn is 0, 90, 180 or 270 degrees, and a part is only turned if its cutout needs that. A round
  part's is always 0.
- Each part gets the smallest cutout that fits, of those that the C library lists, with ties going
  to the lower number. It's only too large if none fits by any turn.
- Cutouts are looked up only once for each size of part in the kit.
- Areas are compared exactly, even a circle's with a rectangle's. The proof takes pi's first 45
  decimal places as given.

Trays:
- No pocket is nearer than the wall to another on its tray, or to the tray's edge.
- On a tray, a part keeps its cutout, and has its clearance with its turn and its pocket as printed.
  It's only too large for the tray if its pocket fits an empty one neither way round.
- Each pocket gets the tray, the spot and the way round that the four rules under Trays give it, and
  no tray is empty.

The sheet:
- Each part has exactly one row, in the right section, with its own name and size and any turn,
  cutout and spot. Each section keeps the kit's order, and the counts of parts and trays are right.
- A kit never gets a sheet if any cell has a line break in it, or if a length, a width or a quantity
  has a decimal point, even under a heading with invisible characters in it.
- A sheet only uses answers from a catalog that has the same checksum as at the start. If a reloaded
  one has another, or the command gives up on the library, there's no sheet and the exit code
  isn't 0.

The exit code:
- Once a valid command line has been read, the command only asks to exit with 0 if it has printed
  that sheet once, and nothing else, on standard output. `--help` prints the help instead.
- Once the whole sheet is printed, the command asks to exit with 0.

## What's checked on every call
A release checks that each cutout that the library lists is at least the size asked for, and that
each size is in range. An answer that fails this check counts as a failed try.

## What's only tested
`stet test --scripts` tests these, and no proof covers them.

Reading:
- A valid catalog and kit get a sheet at all. The proofs would let the command refuse a good file, or
  give up on a library that works.
- Each line of the kit gives as many parts as its quantity says, at the size that's written, and they
  are round just if its width says so. A refusal names the right line and column.
- A heading that reads as one of the four is never ignored, and the right characters count as
  invisible.
- `--tray` and `--wall` are read as they're written, and a wrong command line is refused.

The library:
- It reads the catalog correctly, and lists all of its cutouts of a size and no others.
- Its checksum changes with any cutout's number, shape or size. The checksum has 64 bits, and is meant
  to catch an edit, not a forgery.
- It's given the file that the command line names, and a file that's been replaced is told from one
  that can't be read.
- The command carries on after a crash, and tries each question five times.

The output:
- Each column has the right heading, such as X or Y, and a part takes one line whatever its name.
- Each error gets the exit code that the table above gives it.
- When the command asks to exit with 0, it does, however late the library crashes or hangs.

Speed:
- Looking up a size takes at most two questions to a working library.
- A kit of 2,000 pieces is laid out in under 10 seconds, on one huge tray or many small ones. With two
  sizes, it takes under 10 seconds even from a catalog of 109,200 cutouts.

The tests kill the real library in the middle of a long kit, and after edits to the catalog as small
as one bit of a size, and at random moments from a run's start to its end. They also compare whole
sheets with a separate model, for kits of up to 100,000 parts, quantities of up to 1,000 and sizes of
up to 31 bits, with round parts and without. On trays, the model's kits have up to 150 parts.

## For programmers
Each module in src/ has its tests beside it. Tests of the whole command are in src/main.tests and
src/end_to_end/, and the scripts in test/ run the built program through test/program.py. NOTES.md has
the rules that must always hold, and some finer ones.
