# Notes

## Rules that must always hold
1. Every placed part has at least 3 mm of clearance on each side, turned as the sheet says. On a
   tray, that's in its pocket as printed. A round part has it all the way round.
2. A part is only ever turned by 0, 90, 180 or 270 degrees.
3. Each part gets the smallest-area cutout that fits it, and a tie goes to the lower catalog number.
4. Every part of the kit is on the sheet exactly once: placed, too large, or too large for the
   tray. It's only too large if no cutout fits it, and only too large for the tray if its pocket
   fits an empty one neither way round.
5. A crash of the catalog library never changes the sheet. I get the same sheet, or an error and
   none.
6. If I get a sheet, every line of my kit that lists a part is on it, as many times as its quantity
   says, and at the size that I wrote.
7. A kit with a line break in a cell, or a decimal point in a size, never gets a sheet.
8. No pocket is nearer than the wall to another on its tray, or to the tray's edge.
9. A kit with no round part gets the same sheet as it did before there were round parts, if
   that sheet was right and the kit doesn't have a heading twice.
10. A heading that reads as one of the four is never ignored.
11. If the whole sheet is printed, the exit code is 0, however late the library crashes or hangs.

## Other rules
- A catalog has rectangles and circles. A part is the rectangle of its length and width, or a disc
  if its width is `round`.
- A part is centred in a circle, and no point of it is nearer than 3 mm to the wall. So the diameter
  has to be at least the part's diagonal plus 6 mm, or a round part's own diameter plus 6 mm.
- A round part fits a rectangle whose sides are both at least its diameter plus 6 mm. Its Turn is 0
  there too, whichever way the pocket lies on a tray.
- A cutout is a shape to cut, so any number of parts may get it.
- A lower number wins a tie even if the part has to be turned for it.
  A half turn never helps, so the sheet only ever says 0 or 90.
- Each section of the sheet keeps the kit's order. Parts may share a name, but a name can't be blank,
  or have only invisible characters. A control character in one, other than a line break, is
  printed as U+FFFD.
- A tray's number has no thousands separator, though a count has: `Tray 1000`, of `1,000 trays`.
- `--tray` takes a small `x` with no spaces. Its sizes and the wall may have leading zeros. An option
  that's given twice is refused, with exit code 2.
- A wall that leaves no room on the tray is valid, and makes every pocket too large for the tray.
- A quantity of only spaces or tabs is blank. Like a size, it takes no thousands separator, so
  `"1,000"` is refused.
- Two ignored columns can't have exactly the same heading, unless it's empty. `Note` and `note` are
  fine, and so are two that differ by an invisible character.
- A quoted heading has to have all of its characters inside the quotes, even invisible ones. So a
  second byte-order mark before a quote is refused as bad CSV.
- In both files, a line ends in LF or CR LF. A file whose lines end in CR alone is refused. The
  last line needs no line end.
- An empty catalog is valid, and makes every part too large.
- Each question to the library gets five tries, so a kit can have any number of crashes in all. An
  answer with a cutout that's too small counts as a failed try. Crashes are logged on standard error.
- A library that hangs doesn't count as crashed, and is waited for.
- A crash while the catalog is first being loaded isn't retried, and gives no sheet.
- If the catalog's file has changed when it's reloaded after a crash, the command stops and prints no
  sheet. The file is read twice at the start, first for its checksum, so an edit between those two
  stops the command too.
- If the catalog is reached by a link that's pointed elsewhere after the command starts, a load or a
  reload stops with exit code 1, as for a changed file, even if the cutouts are the same.
- The library can't read a catalog by way of /dev, /proc or /sys, even one in /dev/shm, and has none
  of root's extra rights. Such a catalog gives `Permission denied` and exit code 2.
- The catalog has to be a real file with a UTF-8 name, since the library opens it again by that name.
  A named pipe, a device or /dev/stdin is refused, and the shell's `<(…)` is reported as missing. The
  kit may be a pipe.
