# Notes

## Rules that must always hold
1. Every placed part has at least 3 mm of clearance on each side, turned as the sheet says. On a
   tray, that's in its pocket as printed. A round part has it all the way round.
2. A part is only ever turned by 0, 90, 180 or 270 degrees.
3. Each part gets the smallest-area cutout that fits it, and a tie goes to the lower catalog number.
4. Every part of the kit is on the sheet exactly once: placed, too large, or too large for the
   tray. It's only too large if no cutout fits it, and only too large for the tray if its pocket
   fits an empty one neither way round.
5. If I get a sheet, every line of my kit that lists a part is on it, as many times as its quantity
   says, and at the size that I wrote. So a heading that reads as `name`, `length`, `width` or
   `quantity` is never ignored, and a kit with a line break in a cell, or a decimal point in a size,
   never gets a sheet.
6. No pocket is nearer than the wall to another on its tray, or to the tray's edge.
7. A crash of the catalog library never changes the sheet. I get the same sheet, or an error and
   none. If the whole sheet is printed, the exit code is 0, however late the library crashes or
   hangs.

## Other rules
Fitting:
- No point of a part is nearer than 3 mm to a circle's wall. So for a part that isn't round, the
  diameter has to be at least its diagonal plus 6 mm.
- A cutout is a shape to cut, so any number of parts may get it.
- A lower number wins a tie even if the part has to be turned for it.
- A half turn never helps, so the sheet only ever says 0 or 90.

Trays:
- `--tray` takes a small `x` with no spaces. Its sizes and the wall may have leading zeros. An option
  that's given twice is refused, with exit code 2.
- A wall that leaves no room on the tray is valid, and makes every pocket too large for the tray.
- A tray's number has no thousands separator, though a count has: `Tray 1000`, of `1,000 trays`.

The files:
- Parts may share a name, but a name can't be blank, or have only invisible characters. A control
  character in one, other than a line break, is printed as U+FFFD.
- A quantity of only spaces or tabs is blank. Like a size, it takes no thousands separator, so
  `"1,000"` is refused.
- Two ignored columns can't have exactly the same heading, unless it's empty. `Note` and `note` are
  fine, and so are two that differ by an invisible character.
- A quoted heading has to have all of its characters inside the quotes, even invisible ones. So a
  second byte-order mark before a quote is refused as bad CSV.
- In both files, a line ends in LF or CR LF. A file whose lines end in CR alone is refused.
- The catalog has to be a real file with a UTF-8 name, since the library opens it again by that name.
  A named pipe, a device or /dev/stdin is refused, and the shell's `<(…)` is reported as missing. The
  kit may be a pipe.

The library:
- Its tries are counted for each question, so a kit can have any number of crashes in all. Crashes
  are logged on standard error.
- If the catalog is reached by a link that's pointed elsewhere after the command starts, a load or a
  reload stops with exit code 1, as for a changed file, even if the cutouts are the same.
- It can't read a catalog by way of /dev, /proc or /sys, even one in /dev/shm, and has none of root's
  extra rights. Such a catalog gives `Permission denied` and exit code 2.
