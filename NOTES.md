# Notes

## Rules that must always hold
1. A color that I locked never changes, even if it clashes with another.
2. No two routes that cross or share track are overlooked. One shared stop is a meeting.
3. Routes that meet differ by each of my minimums, measured from the very colors that I'm given. If
   they don't, I'm told each pair and minimum that falls short, and no other, and the
   exit code is 1. Two locked routes can fall short of the ordinary minimum, but under a color-blind
   one they only get a warning.
4. The same network and seed give me the same palette and exit code, in every later version too. A
   better search may not change a saved seed's palette, even one that falls short.
5. A color from Python that's out of range, or doesn't convert back, never gets into my palette.
6. The swatch sheet shows the same colors as the report. A part that simulates color blindness says
   so, and labels each swatch with its true color's code.
7. I'm told of every pair of routes that are taken never to meet but have nearly alike stops, and
   that list has no other pair.
8. The sheet never replaces my network file, and is never saved under a name that ends in ".json". A
   sheet that's a link replaces the file that it leads to, so this goes for that file too. If a link
   comes to break this rule during the search, I get the report, no sheet and exit code 3.
9. The ordinary minimum comes before the color-blind ones, even when it's out of reach. For their
   sake, no pair is taken under it, and no pair that's already under it is brought any closer. If my
   seed's palette without them already meets them, I get that very palette.
10. `--hide-locked-pairs` never changes the palette, the verdicts or the exit code. A pair with a
    new route that's listed or drawn without it is listed or drawn with it.
11. If the converter dies, I get my seed's palette or none, and never another. With none, the exit
    code is 3, except where Stet's runtime chooses it: 2 if Python dies as it first starts, and 101
    if the runtime's helper process is killed. The runtime may also log a stack trace.

## Other rules
These are the ones that neither SPEC.md nor README.md gives.

### The file
- A file is refused if it has an unknown field, no routes or a blank name. A route may have no
  stops.
- A minimum has at most two decimal places, and can't be negative or null.
- Routes share track if they have the same two stops in a row, in either direction.

### Names
- Names of routes match whatever their case, the number of spaces between their words, or how an
  accent was typed. So "A 1" and "A1" are two routes, and so are the Turkish "İ" and "I".
- Names of stops match however an accent, an apostrophe, a dash or a wide character was typed. Of
  U+02B9 to U+02BF, only U+02BC is an apostrophe. Invisible characters are ignored, and so are the
  accents that Greek drops in capitals, but a space between two numbers counts. Turkish ı and i
  count as one letter.
- Nearly alike stops ignore even that space. Their accents are the marks U+0300 to U+036F, however
  they were typed. That includes the Greek iota subscript, so "ᾳ" is nearly alike to "α", and not to
  "αι.". Their punctuation includes all that Unicode classes so, and whatever counts as an
  apostrophe or a dash. A name with nothing left, such as "?", is like no other.

### Colors
- Differences are rounded down to two decimal places, and a pair that's exactly at a minimum meets
  it.
- A color as seen with a kind of color blindness is its linear sRGB times that kind's matrix, with
  each channel limited to 0 to 1, encoded as sRGB and rounded to #rrggbb.
- The limits on lightness are only for new colors. A locked color can be anything.

### The search
- Routes that never meet are kept unlike where there's room, but no minimum applies to them.
- When a minimum is out of reach, the search tries hardest to lessen the worst shortfall, which is
  the minimum less the difference, even if more pairs then fall a little short. It puts the worst
  ordinary shortfall first, and then the worst of any color-blind kind.
- Listing the same routes in another order gives the same palette. Renaming one may change it.
- Python is given up on if it dies or is silent for a minute, twice in a row.

### The report and the sheet
- After the pairs that fall short, the report lists the five closest other pairs that meet, and the
  three closest that don't.
- The kinds' parts come in the order protanopia, deuteranopia, tritanopia. A part's verdict counts
  the pairs that meet and have a new route. After those that fall short, it lists the three closest
  that pass, and then the warnings.
- The sheet ends with the same parts, each with its verdict, every route's swatch as seen, and a
  card as seen for each listed pair. A kind's "NOT met" verdict is also at the sheet's top.
- The rows of nearly alike stops go by the earlier route, and then by the later.
