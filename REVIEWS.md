# Reviews

## 2027-01-07, at 8b00c78
**No bug found.**

### What I tried
- 600 random catalogs and kits, with round parts and many ties, with and without a tray, against a
  new model that uses exact arithmetic and tries every spot on a grid. Every row matched. So did the
  24 given cases.
- Odd numbers (`1e3`, `"1,850"`, `"185,0"`, `+5`), headings, names, line ends and encodings, the
  largest sizes, wrong options, a kit inside a kit, and a sheet piped back in as a kit.
- A catalog reached through a link, a pipe or an oddly named folder, and one that's replaced, cut
  short or emptied before a crash. A full or closed standard output.
- Killing the library with three different signals, up to 244 times in a kit. Each run gave the same
  sheet as a calm one, or an error and none.
- Speed. 2,000 pieces on trays took 0.1 s with 500 cutouts in the catalog, 1.2 s with 5,000 and
  13.5 s with 50,000. 100,000 pieces with 500 cutouts and no tray took 3 s.

### For the owner to decide
README.md or NOTES.md allows each of these, but each could hurt a user. The first four exit with 0
and give no warning.

1. **A file that's cut short can give a pocket that's too small.** With testdata/catalog.txt, a last
   row `hacksaw,2100,1300` is too large. Cut to `hacksaw,2100,13`, it's placed in a 40 x 220 mm
   pocket. A catalog that's cut to nothing makes every part too large.
2. **A heading that's nearly `quantity` loses pieces.** A row with 3 under `qty` or `Quantity (pcs)`
   gets one pocket. So does a heading that looks just right: `quantity` with a no-break space after
   it, or as the first heading after two byte-order marks.
3. **A round part can get a rectangle though a circle fits it.** The ticket "Round parts" gives it
   the narrowest circle, and this is the open question in NOTES.md. With testdata/catalog.txt,
   `lid,501,round` gets the 80 x 110 mm rectangle, and not the 120 mm circle.
4. **A small part can be too large for a tray that has room for it.** With the catalog
   `1 rectangle 2200 400` and `2 rectangle 1000 1000`, and `--tray 2000x2000`, `bit,300,300` gets
   cutout 1 and is left off the tray, though cutout 2 would fit both.
5. **A library that hangs stops the command with no message.** I paused its process, and the command
   was still waiting 20 s later. It printed the right sheet once the library went on.
6. **A crash while the catalog is first being loaded isn't retried.** Killing the library then gave a
   stack trace, exit code 101 and no sheet.
