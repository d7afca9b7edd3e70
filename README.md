# foamfit

Picks a foam cutout for each part of a tool kit, and prints the cut sheet. Each part gets the
smallest cutout that leaves 3 mm on every side, turned if need be. The cutouts come from a catalog
that a C library keeps (cutcat/). If that library crashes, foamfit reloads the catalog and carries
on.

    stet release -o out/foamfit    # needs a C compiler; ship the whole of out/
    out/foamfit testdata/catalog.txt testdata/kit.csv

```
Placed: 3 parts
Part          Size (mm)     Turn  Cutout  Shape (mm)
pliers        100.0 x 40.0     0     101  rectangle 106.0 x 46.0
screwdriver   210.0 x 30.0    90     102  rectangle 40.0 x 220.0
tape measure  40.0 x 30.0      0     201  circle 56.0

Too large: 1 part
Part     Size (mm)
hacksaw  420.0 x 130.0
```

Sizes are length x width, and a part is centred in its cutout. Turn is in degrees, and at 0 the
part's length lies along the cutout's length.

## The files
In both, a size is a whole number of tenths of a millimetre, from 1 to 2,147,483,647.

- **The catalog** has a line for each cutout, `NUMBER rectangle LENGTH WIDTH` or
  `NUMBER circle DIAMETER`. No two may have the same number, and `#` starts a comment.
- **The kit** is a CSV file with the headings `name,length,width`, and a row for each part. Other
  columns are ignored, even a quantity, so repeat the row for a second part.

| Exit code | Meaning |
|-|-|
| 0 | The sheet was printed, even if some parts are too large. |
| 1 | The library kept failing, or the catalog had changed when it was reloaded. There's no sheet. |
| 2 | The command line, the catalog or the kit is wrong, or can't be read. There's no sheet. |
| 3 | The sheet couldn't be written. |

## What's proved
- A placed part has at least 3 mm of clearance on each side, at the turn that it's given. It can
  slide 3 mm toward any side and stay in its cutout.
- A turn is 0, 90, 180 or 270 degrees, and a part is only turned if its cutout needs that.
- Of the cutouts that it's offered, a part gets the smallest that fits, with ties going to the lower
  number. It's only too large if none of them fits by any turn. How a circle's area compares with a
  rectangle's is only tested.
- Every cutout that could fit a part is at least one of the sizes worked out to ask the catalog for.
- A fitted kit has each of its parts exactly once, in order.
- A kit is only fitted if every answer from the library had the catalog's first checksum.

**Checked on every call:** each cutout that the library lists is at least the size asked for.

**Only tested:** the C library, including its checksum and that it leaves no cutout out of a list;
offering a part all that was listed; reading the kit; printing the sheet; and carrying on after a
crash. The tests kill the real library in the middle of a long kit, and compare whole sheets with a
separate model, for kits of up to 100,000 parts.
