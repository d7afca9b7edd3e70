# Notes

## Open questions
- **Which shapes does a catalog have?** The spec names none. There are rectangles and circles, and
  a part is the rectangle of its length and width.
- **What is 3 mm "on each side" of a circle?** The part is centred, and no point of it is nearer
  than 3 mm to the wall. Its corners are nearest, so the diameter has to be at least its diagonal
  plus 6 mm.
- **Can a cutout be used twice?** Yes. It's a shape to cut, so any number of parts may get it.
- **What if the catalog's file has changed when it's reloaded after a crash?** It's no longer "the
  same catalog", so the command stops and prints no sheet.

## Rules that must always hold
1. Every placed part has at least 3 mm of clearance on each side, turned as the sheet says.
2. A part is only ever turned by 0, 90, 180 or 270 degrees.
3. Each part gets the smallest-area cutout that fits it, and a tie goes to the lower catalog number.
4. Every part of the kit is on the sheet exactly once, either placed or too large. It's only too
   large if no cutout fits it.
5. A crash of the catalog library never changes the sheet. I get the same sheet, or an error and
   none.
