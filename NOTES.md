# Notes

## Open questions about the spec
- **May a new color be 14.9% light?** The search picks from 15% to 80%, but rounding the channels can
  take a color to 14.9%, as with #014b2c. It happens in many crowded networks, and always has.
  Lifting those colors would change the palettes of saved seeds, against rule 4, so they're kept.
- **Should stops with nearly the same name be pointed out?** "Châtelet" and "CHATELET", or "Main St"
  and "Main Street", are two stops, so routes that share only that one are taken never to meet, with
  no warning. The program could list such names, or ignore accents and join some stops that differ.
- **May a better search change the saved seeds that fall short?** Twelve new routes in a chain miss
  a minimum of 80 with seeds 1 to 8, though two colors in turn would meet it. And a minimum far out
  of reach can make the worst pair worse: 25 routes at one stop get 23.96 if 25 is asked for, and
  21.66 if 100 is. A further search could help, but it's against rule 4, so there isn't one.

## Rules that must always hold
1. A color that I locked never changes. The colors that riders know are the locked ones.
2. No two routes that cross or share track are overlooked. One shared stop is a meeting.
3. Routes that meet differ by at least my minimum, in the very colors that I'm given. If they don't,
   I'm told each pair that falls short, and no other. Two locked routes that clash keep their
   colors, and are reported as falling short.
4. The same network and seed give me the same palette.
5. A color from Python that's out of range, or doesn't convert back, never gets into my palette.
6. The swatch sheet shows the same colors as the report, and never replaces my network file.

## Other rules
- Names of stops match whatever their case or spacing, or how an accent, an apostrophe, a dash or a
  wide character was typed. Invisible characters are ignored. A space between two numbers counts,
  and so do accents, except those that Greek drops in capitals. Turkish ı and i count as one letter.
- Names of routes match whatever their case, the number of spaces between their words, or how an
  accent was typed. So "A 1" and "A1" are two routes, and so are the Turkish "İ" and "I".
- Routes share track if they have the same two stops in a row, in either direction.
- A file is refused if it has an unknown field, no routes, a blank name, two routes with one name,
  or a crossing that names an unknown route or the same route twice. A route may have no stops.
- The minimum has at most two decimal places. Differences are rounded down to two, and a pair that's
  exactly at the minimum meets it.
- New colors are picked with an HLS lightness from 15% to 80%, so that they show on white and aren't
  taken for black. Once rounded, they're from 14.9% to 80%. A locked color can be anything.
- Routes that never meet are kept unlike where there's room, but the minimum doesn't apply to them.
- When the minimum is out of reach, the search tries hardest to keep the worst pair apart, even if
  more pairs then fall a little short.
- Listing the same routes in another order gives the same palette. Renaming one may change it.
- The report lists every pair that falls short, the five closest other pairs that meet, and the
  three closest that don't. The sheet shows every pair that meets.
- The sheet is drawn only with `--sheet`, and replaces any file of that name but the network.
- A run can be suspended and resumed. Python is given up on if it's silent for a minute, twice
  in a row.
