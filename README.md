# foamfit

Picks a foam cutout for each part of a tool kit, and prints the cut sheet. Each part gets the
smallest cutout that leaves 3 mm on every side, turned if need be. The cutouts come from a catalog
that a C library keeps (cutcat/). If that library crashes, foamfit reloads the catalog and carries
on.

    stet release -o out/foamfit    # needs a C compiler; ship the whole of out/
    out/foamfit testdata/catalog.txt testdata/kit.csv

```
Placed: 3 parts
Part          Size (mm)     Turn  Cutout  Shape (mm)
pliers        100.0 x 40.0     0     101  rectangle 106.0 x 46.0
screwdriver   210.0 x 30.0    90     102  rectangle 40.0 x 220.0
tape measure  40.0 x 30.0      0     201  circle 56.0

Too large: 1 part
Part     Size (mm)
hacksaw  420.0 x 130.0
```

Sizes are length x width, and a part is centred in its cutout. Turn is in degrees, and at 0 the
part's length lies along the cutout's length.

## The files
In both, a size is a whole number of tenths of a millimetre, from 1 to 2,147,483,647. One with
a decimal point is refused, even `185.0`, so write 185 mm as `1850`.

- **The catalog** has a line for each cutout, `NUMBER rectangle LENGTH WIDTH` or
  `NUMBER circle DIAMETER`. No two may have the same number, and `#` starts a comment.
- **The kit** is a CSV file with the headings `name,length,width`, and a row for each part.
  - An optional `quantity` column gives a row from 1 to 1,000 pieces, just as that many copies of
    the row would. Each piece is a part, with its own row on the sheet. A blank quantity is 1, and
    one with a decimal point is refused.
  - Those four headings match in any order, whatever their capitals, and a kit that has one of them
    twice is refused. Any other heading is ignored, even `qty`.
  - A row is one line. A kit is refused if any cell has a line break in it, even a heading or a
    note, since a long note can't be told from two ditto marks (`"`) with parts between them.

A file that's been cut short may go unnoticed. An empty catalog is valid, and a last line needs no
line end, so `1300` that's cut to `13` is read as 13.

There's no time limit. If the library hangs, foamfit waits for it.

| Exit code | Meaning |
|-|-|
| 0 | The sheet was printed, even if some parts are too large. |
| 1 | The library kept failing, or the catalog had changed when it was reloaded. There's no sheet. |
| 2 | The command line, the catalog or the kit is wrong, or can't be read. There's no sheet. |
| 3 | The sheet couldn't be written. |
| 101 | The library crashed while it was first loading the catalog. There's no sheet. |

## What's proved
- A placed part has at least 3 mm of clearance on each side, at the turn that it's given. It can
  slide 3 mm toward any side and stay in its cutout.
- A turn is 0, 90, 180 or 270 degrees, and a part is only turned if its cutout needs that.
- Each part of a kit gets the catalog's smallest cutout that fits, with ties going to the lower
  number, and it's only too large if none fits by any turn. That holds as long as the library's lists
  are true to the catalog's file, which is only tested. A part only gets a cutout that was listed.
- Any two shapes compare as their true areas do, even a circle and a rectangle. The proof takes
  pi's first 45 decimal places as given.
- Every list that a sheet rests on has the checksum that the catalog had at the start, before any
  reload. If one doesn't, or the library gives no answer, nothing is printed and the exit code
  isn't 0. The command only gives up otherwise if a file is refused or the sheet can't be written.
- A kit never gets a sheet if any cell has a line break in it, or if a length, a width or a quantity
  has a decimal point.
- Each part that was read from the kit has exactly one row, in the kit's order: under Placed with
  its own size, turn and cutout, or under Too large if it has no cutout. Each title counts its rows.
  This stops at the rows' cells, and laying those out in lines and columns is only tested.
- A run that exits with 0 has printed that sheet once, and nothing else, on standard output. `--help`
  is the exception.

**Checked on every call,** in a release: each cutout that the library lists is at least the size
asked for, and each size is in range. An answer that isn't counts as a failed try.

**Only tested:**
- The C library: reading the catalog, listing all of its cutouts of a size and no others, and that
  its checksum changes with any cutout's number, shape or size. The checksum has 64 bits, and is
  meant to catch an edit, not a forgery.
- Giving the library the file that the command line names.
- Reading the kit's cells into parts: that each line gives as many as its quantity says, at the size
  that's written, and that a refusal names the right line and column.
- Laying out the table, so that a part takes one line whatever its name.
- Carrying on after a crash, trying each question five times, and which exit code each error gets.

The tests kill the real library in the middle of a long kit, and after edits to the catalog as small
as one bit of a size. They also compare whole sheets with a separate model, for kits of up to
100,000 parts, quantities of up to 1,000 and sizes of up to 31 bits.
