# Reviews

## 2027-01-07, at 8b00c78
**No bug found.**

### What I tried
- 600 random catalogs and kits, with round parts and many ties, with and without a tray, against a
  new model that uses exact arithmetic and tries every spot on a grid. Every row matched. So did the
  24 given cases.
- Odd numbers (`1e3`, `"1,850"`, `"185,0"`, `+5`), headings, names, line ends and encodings, the
  largest sizes, wrong options, a kit inside a kit, and a sheet piped back in as a kit.
- A catalog reached through a link, a pipe or an oddly named folder, and one that's replaced, cut
  short or emptied before a crash. A full or closed standard output.
- Killing the library with three different signals, up to 244 times in a kit. Each run gave the same
  sheet as a calm one, or an error and none.
- Speed. 2,000 pieces on trays took 0.1 s with 500 cutouts in the catalog, 1.2 s with 5,000 and
  13.5 s with 50,000. 100,000 pieces with 500 cutouts and no tray took 3 s.

### For the owner to decide
README.md or NOTES.md allows each of these, but each could hurt a user. The first four exit with 0
and give no warning.

1. **A file that's cut short can give a pocket that's too small.** With testdata/catalog.txt, a last
   row `hacksaw,2100,1300` is too large. Cut to `hacksaw,2100,13`, it's placed in a 40 x 220 mm
   pocket. A catalog that's cut to nothing makes every part too large.
2. **A heading that's nearly `quantity` loses pieces.** A row with 3 under `qty` or `Quantity (pcs)`
   gets one pocket. So does a heading that looks just right: `quantity` with a no-break space after
   it, or as the first heading after two byte-order marks.
3. **A round part can get a rectangle though a circle fits it.** The ticket "Round parts" gives it
   the narrowest circle, and this is the open question in NOTES.md. With testdata/catalog.txt,
   `lid,501,round` gets the 80 x 110 mm rectangle, and not the 120 mm circle.
4. **A small part can be too large for a tray that has room for it.** With the catalog
   `1 rectangle 2200 400` and `2 rectangle 1000 1000`, and `--tray 2000x2000`, `bit,300,300` gets
   cutout 1 and is left off the tray, though cutout 2 would fit both.
5. **A library that hangs stops the command with no message.** I paused its process, and the command
   was still waiting 20 s later. It printed the right sheet once the library went on.
6. **A crash while the catalog is first being loaded isn't retried.** Killing the library then gave a
   stack trace, exit code 101 and no sheet.

## 2027-01-07, a second review, at 2876ff9
**Two bugs, both in the exit code after the library fails.** I never got a wrong sheet.

### Bugs
Both show in a release and in tmp/main. The library's process is the command's grandchild, which
`crash_library` in test/crashes.py finds. The catalog is testdata/catalog.txt, and the kit is:

    name,length,width,quantity
    pliers,1000,400,1000
    screwdriver,2100,300,1000

1. **A late crash of the library gives the whole sheet, and then exit code 101.**
   - Input: run with `--tray 4250x2840` and standard output on a pipe. Read one byte, send the
     library SIGSEGV, and read the rest. SIGKILL and SIGABRT do the same.
   - Right answer: the sheet and exit code 0. SPEC.md has the command carry on after a crash, and
     rule 5 of NOTES.md is "the same sheet, or an error and none". In README.md, 0 means that the
     sheet was printed, and 101 that the first load crashed and "there's no sheet".
   - What it did: in 33 of 80 runs it printed the right sheet, then `stopped: main returned, but some
     of its foreign handles weren't closed`, and exited with 101. The others exited with 0. So a
     script that goes by the exit code throws a good sheet away.
   - It needs no pipe or tray. With output to a file and one crash at a random moment, 4 of 200 runs
     ended that way.
   - A late hang did it in 6 runs of 6. Give the kit's two rows five times, with that tray, and send
     the library SIGSTOP after 1 s, while the pockets are being laid out. The command printed the
     sheet, and exited with 101 after 22 s. README.md says that a hung library is waited for.
2. **A crash as the library starts gives exit code 2, which blames the user's files.** This is minor.
   - Input: any good catalog and kit. Send the library SIGSEGV as soon as its process appears.
   - Right answer: no sheet, and 101 or 1, which are README.md's codes for a library that failed. Its
     2 means that the command line, the catalog or the kit is wrong or can't be read.
   - What it did: in 60 runs of 60 it printed `stopped: the foreign module src/catalog can't start:
     its process was killed by signal 11`, and exited with 2.

### What else I tried
- Crashes during the layout, with an empty or a bad kit, and with standard error full. 302 crashes
  in a kit of 500,000 pieces left its sheet the same. A crash after the catalog was saved by a rename
  or `sed -i`, or its link or folder was moved.
- Interrupting, suspending and `nohup`, a closed standard input, an output pipe that doesn't block,
  one core, an empty environment, and paths such as `link/../catalog`.
- 20,000 catalogs, many with stray bytes or a size at the edge of the read buffer, through the C
  library under ASan and UBSan. Each matched a separate parser.
- About 110 small files with cells such as `null`, `N/A` and `1/2" drive`, odd headings and blank
  rows, and ditto marks within one row. Each was read rightly or refused.
- 1,000,000 pieces (9 s), 10,000,000 cutouts (10 s for one part), 16,384 columns, a million blank
  rows, and layouts of 2,000 pieces that were built to be slow (under 1 s).

### For the owner to decide
The six points of the first review are still open. These are new, or go further.

1. **A very large catalog breaks the promised time.** README.md gives 2,000 pieces "a second or two",
   and names no limit on the catalog. With a rectangle for every whole millimetre from 10 x 10 to
   399 x 289, which is 109,200 cutouts, the rows `bit,250,60,1000` and `bit2,500,60,1000` took 40 s,
   with a tray or without. That kit has just two sizes. Is such a catalog realistic?
2. **Saving the catalog just as the command starts can give `Permission denied`,** and exit code 2,
   though the file is readable and its cutouts are the same. I saved it by a rename ten times a
   second, and 2 of 300 runs failed. Pointing its link at an identical copy before a crash gives exit
   code 1. Rule 5 allows both, but the message sends the user to the wrong place.
