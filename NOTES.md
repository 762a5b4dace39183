# Notes

## Rules that must always hold
1. A color that I locked never changes. The colors that riders know are the locked ones.
2. No two routes that cross or share track are overlooked. One shared stop is a meeting.
3. Routes that meet differ by at least my minimum, in the very colors that I'm given. If they don't,
   I'm told each pair that falls short, and no other. Two locked routes that clash keep their
   colors, and are reported as falling short.
4. The same network and seed give me the same palette and exit code, in every later version too.
   A better search may not change a saved seed's palette, even one that falls short.
5. A color from Python that's out of range, or doesn't convert back, never gets into my palette.
6. The swatch sheet shows the same colors as the report. It never replaces my network file, and is
   never saved under a name that ends in ".json". A part that simulates color blindness says so, and
   labels each swatch with its true color's code.
7. I'm told of every pair of routes that are taken never to meet but have nearly alike stops, and
   that list has no other pair.
8. A new route and any route that it meets differ by each of my color-blind minimums, measured from
   the very colors that I'm given. If they don't, I'm told each pair and kind that falls short, and
   no other, and the exit code is 1. Two locked routes under such a minimum only get a warning.
9. If a seed's new routes meet the ordinary minimum without color-blind minimums, they meet it with
   them. If its palette without them already meets them, I get that very palette.
10. `--hide-locked-pairs` never changes the palette, the verdicts or the exit code. A pair with a new
    route that's listed or drawn without it is listed or drawn with it.
11. If the converter dies, I get my seed's palette or none, and never another. With none, the exit
    code is 3, except where Stet's runtime chooses it: 2 if Python dies as it first starts, and 101
    if the runtime's helper process is killed. The runtime may also log a stack trace.

## Other rules
- Names of stops match whatever their case or spacing, or how an accent, an apostrophe, a dash or a
  wide character was typed. Invisible characters are ignored. A space between two numbers counts,
  and so do accents, except those that Greek drops in capitals. Turkish ı and i count as one letter.
- Two stops are nearly alike if they're different stops, but would be one if accents, punctuation
  and all spaces were ignored too. They're still two stops. A name with nothing left, such as "?",
  is like no other.
- For that rule, accents are the marks U+0300 to U+036F, however they were typed. That includes the
  Greek iota subscript, so "ᾳ" is nearly alike to "α", and not to "αι.". Punctuation is what Unicode
  classes so, whatever counts as an apostrophe or a dash, and U+02B9 to U+02BF. Of those seven, only
  U+02BC makes one stop with an apostrophe.
- Names of routes match whatever their case, the number of spaces between their words, or how an
  accent was typed. So "A 1" and "A1" are two routes, and so are the Turkish "İ" and "I".
- Routes share track if they have the same two stops in a row, in either direction.
- A file is refused if it has an unknown field, no routes, a blank name, two routes with one name,
  or a crossing that names an unknown route or the same route twice. A route may have no stops.
- A minimum has at most two decimal places, and can't be negative or null. Differences are rounded
  down to two, and a pair that's exactly at a minimum meets it.
- A color as seen with a kind of color blindness is its linear sRGB times that kind's matrix
  (Machado, 2009), with each channel limited to 0 to 1, encoded as sRGB and rounded to #rrggbb.
- New colors are picked with an HLS lightness from 15% to 80%, so that they show on white and aren't
  taken for black. Once rounded, a new color may be 14.9% light. A locked color can be anything.
- Routes that never meet are kept unlike where there's room, but the minimum doesn't apply to them.
- When the minimum is out of reach, the search tries hardest to keep the worst pair apart, even if
  more pairs then fall a little short.
- The ordinary minimum comes before the color-blind ones, even when it's out of reach. For their
  sake, no pair is taken under it, and no pair that's already under it is brought any closer. After
  that, the search tries hardest to lessen the worst shortfall of any kind, which is the minimum less
  the difference. A kind whose minimum is 0 has no effect on the palette.
- Listing the same routes in another order gives the same palette. Renaming one may change it.
- The report lists every pair that falls short, the five closest other pairs that meet, and the
  three closest that don't. The sheet shows every pair that meets. `--hide-locked-pairs` first takes
  out the pairs of two locked routes, but not those that rules 3, 7 and 8 tell me of. A list that's
  left with no rows loses its heading too.
- Then each kind that I gave has a part: protanopia, deuteranopia, tritanopia. Its verdict counts the
  pairs that meet and have a new route. It lists all of those that fall short, the three closest that
  pass, and every two locked routes that meet and are under its minimum. An empty list is left out.
- The sheet ends with the same parts, each with its verdict, every route's swatch as seen, and a card
  as seen for each listed pair. A kind's "NOT met" verdict is also at the sheet's top.
- The report ends with a row for each pair of rule 7, in the file's order, by the earlier route and
  then the later. With no such pair, there's no heading. A row has the earlier route's first stop
  that would do, and the later route's first that's nearly alike to it, both as they were typed.
- The sheet is drawn only with `--sheet`. If its name is a link, it replaces the file that the link
  leads to, so rule 6 goes for that name too. A link that comes to break that rule during the search
  gives the report, no sheet and exit code 3.
- A run can be suspended and resumed. Python is given up on if it dies or is silent for a minute,
  twice in a row.
