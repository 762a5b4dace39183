# Transit Line Color Picker

Chooses colors for a transit map, keeping routes that cross or share track easy to tell apart.
It proposes a palette by simulated annealing, names the pairs most likely to be confused, and draws
a swatch sheet with neighboring routes side by side. It can keep them apart for color-blind riders
too.

## Running it
Building needs Python 3.11 or later and a C compiler. Keep tmp/main.foreign beside the program.

    stet build
    tmp/main examples/harbor.json --sheet tmp/harbor.svg
    tmp/main examples/harbor.json --seed 2

The first run prints [examples/harbor.txt](examples/harbor.txt). Try other seeds for other palettes,
and give the same one again to get a palette back. The seed is 1 unless you give one.

**The sheet replaces any file of its name, without asking,** unless that's the network or the name
ends in ".json", in capitals or not. Those are refused before the search, with exit code 2, and so
is a link to one.

A long name is set smaller on the sheet, so that it fits its swatch. Each character outside ASCII is
allowed 1.3 em, which is more than most need. A name made largely of wider ones, such as "Ǆ" or "⟹"
in DejaVu Sans, can still lose its end.

A network is a JSON file:

```json
{
  "minimum_difference": 20,
  "routes": [
    {"name": "Red", "locked": "#da291c", "stops": ["Museum", "Central", "Docks"]},
    {"name": "Airport", "stops": ["Airport", "Central", "Docks"]},
    {"name": "Ferry", "stops": ["Beach", "Lighthouse"]}
  ],
  "crossings": [["Ferry", "Airport"]]
}
```

- Two routes meet if they share track or a stop, or are listed in `crossings`, which is optional.
- A stop's case and spacing don't matter, but "Café" and "Cafe" are two stops, and so are
  "King's Cross" and "Kings Cross". Stops like these, which differ only in accents, punctuation or
  spaces, are *nearly alike*. If their routes don't meet, the report ends with a row for that pair of
  routes, so that you can mend the spelling if you meant one stop. The palette and the exit code
  still treat them as two.

      Stops spelled nearly alike, on routes taken never to meet:
      Red  King's Cross  Rapid  Kings Cross

- The ʻokina and the marks like it, U+02B9 to U+02BF, count as punctuation there. So "Hawaiʻi" is
  nearly alike to "Hawai'i" and to "Hawaii".
- No other difference is pointed out. "Main St" and "Main Street" aren't nearly alike, and nor are
  "Łódź" and "Lodz", since Ł is a letter of its own. So spell a shared stop the same on each route.
- `locked` is a color that riders already know. The other routes get new ones.
- Differences are CIEDE2000, which models typical color vision. About 1 is just noticeable, black is
  100 from white, and 20 is a good minimum for thin lines.

| Exit code | Meaning |
|-|-|
| 0 | All routes that meet differ by the minimum, and no pair falls short of a color-blind one. |
| 1 | Some pairs fall short. The report and the sheet name them, with the best palette found. |
| 2 | There's a mistake in the network or the command line. Or the color converter couldn't start, as when main.foreign isn't beside the program. The message says which. |
| 3 | Python failed once it had started, or the report or the sheet couldn't be written. |
| 101 | Stet's runtime stopped the program, as it does if its helper process is killed. |

If Python dies during the search, it's started again, and you get your seed's usual palette. If that
fails too, the run ends with exit code 3, and no report or sheet. Stet's runtime sets two limits here.
- It logs a stack trace on standard error for each call that Python dies in, even if the run then
  gives its palette.
- It chooses the exit code in two cases, and neither gives a palette. The code is 2 if Python dies as
  it first starts. It's 101 if what's killed is the runtime's helper process, which starts Python and
  has the program's own name.

Three new routes take under a second, a hundred about 15 seconds, and three hundred about a minute.
A search that falls short tries once more, which doubles that.

## Hiding the pairs that you can't change
No seed changes a pair of two locked routes. To compare seeds without those pairs, add
`--hide-locked-pairs`:

    tmp/main examples/harbor.json --seed 2 --hide-locked-pairs --sheet tmp/harbor.svg

- The lists of the closest pairs fill up from those that remain, and the sheet's cards close up. The
  harbor example has 21 cards in place of 33. A list with no rows is left out with its heading.
- The palette, the verdicts and the exit code stay the same, and each route has its row and swatch.
- Two locked routes are still shown if they fall short of the minimum, get a color-blind warning, or
  have nearly alike stops.

## Color-blind riders
Add this to the network, with any of the three kinds:

    "color_blind_minimums": {"protanopia": 10, "deuteranopia": 10, "tritanopia": 8}

Those are good minimums to start with. Try 15 for each if there's room, as there is in the harbor
example. These riders see fewer colors, so higher minimums soon call for very dark or pale ones.

This only models the full form of each kind, by Machado's 2009 matrices. It doesn't model the milder
and commoner forms, such as deuteranomaly.

- These minimums bind the pairs that meet and have a new route. Two locked routes that are under one
  only get a warning, which doesn't affect the exit code.
- If your seed's palette already meets them, you get that very palette. So a minimum of 0 only
  measures.
- If it doesn't, the search goes on from there, and the run takes three to six times as long. The
  ordinary minimum comes first, so routes that can't reach it have little room to move.
- Each kind gets a part in the report and on the sheet. The sheet's are simulated, but each swatch is
  labeled with its true color's code.

      With protanopia, the minimum of 10.00 is met by 5 of 5 pairs with a new route.

## What's proved
These hold whatever the search or Python comes up with. They rely on the difference measure and on
the matching of names, which are [only tested](#whats-only-tested).
- **Your file.** If its fields are valid, it's accepted unless two routes have one name, or a
  crossing doesn't name two different routes. Your minimums and each route's name, lock and stops
  are kept. Two routes meet exactly if you listed a stop for both, or a crossing of them.
- **Locks.** Every locked route keeps its color.
- **The minimum.** Two routes are found to fall short exactly if they meet, and their final, rounded
  colors differ by less than the minimum.
- **Color-blind minimums.** For each kind that you gave, two routes are found to fall short exactly
  if they meet, at least one is new, and their final colors, as seen with that kind, differ by less
  than its minimum. Two locked routes are picked for a warning exactly if they meet and are under it.
  That the warning is then printed is only tested.
- **The ordinary minimum comes first.** The color-blind search leaves its starting palette alone if
  that meets the color-blind minimums. It never takes two routes that meet under the ordinary
  minimum, or brings them closer if they're under it already. That it starts from the palette that
  your seed gives without those minimums is only tested.
- **Nearly alike stops.** Every pair of routes that don't meet but have nearly alike stops is listed
  once, in your file's order, and no other pair is. Each is shown with the earlier route's first
  such stop, and the later route's first that's nearly alike to it, as you typed them.
- **The report** begins with your seed, each route's color, the verdict, and every pair that falls
  short. Later, each color-blind kind that you gave has its own verdict, followed by every pair that
  falls short with it. A verdict says "NOT met" exactly if it has such a pair. Any nearly alike stops
  come last.
- **The exit code.** With a valid command line other than `--help`, a code of 0 or 1 means that the
  report was printed, and any sheet was saved, for the palette that came of your file and your seed.
  It's 0 exactly if that palette meets the ordinary minimum and every color-blind one.
- **Hidden pairs.** All of these rules hold with `--hide-locked-pairs` too, and the search is given
  the same network and seed. From a list that it applies to, the option takes out just the pairs of
  two locked routes, and keeps the others in order. Without it, no pair is hidden. Which lists it
  applies to is only tested.
- **The sheet** is the only file that's saved. It's saved only after a check, made once the search
  has ended, that its file isn't your network. It's drawn from the same palette, seed and options as
  the report, but what it shows is only tested.
- **No sheet ends in ".json".** If the name that you gave does, there's no search and nothing is
  saved. Nor is it saved if, once the search has ended, that name is a link to one that does. The
  message and exit code of a refusal, and that other names are accepted, are only tested.

## What's checked on every run
Python's colorsys runs in a sandbox, with no access to your files or the network. If one of these
checks fails, the run stops with no palette.
- Each batch has the right size, is in range and converts back.
- Each new color, once rounded, has an HLS lightness from 14.9% to 80%. The search picks from 15%,
  and rounding can take off the last tenth.

It's proved that a converted color is returned only if it passed them, and the compiler lets no other
color be given to a new route. Python runs both ways of the round trip, so that isn't a proof that it
converts correctly.

## What's only tested
A mistake in one of these could give you a wrong report or sheet, despite the proofs.
- Reading the JSON, checking that its fields are valid, and reading and writing a color as hex.
- Which spellings count as the same name, or as nearly alike.
- The difference measure, against published values, and how a color is seen with each kind.
- That each color-blind minimum is looked up under its own kind's name.
- Whether two routes that meet are said to share track, share a stop or cross.
- How the report's rows are laid out, the counts in its verdicts, the order of the kinds, and its
  lists of the closest pairs. That it has no heading for nearly alike stops when there are none.
- That `--hide-locked-pairs` filters the report's five and three closest pairs and the sheet's
  neighbors, and leaves the sheet's verdicts, swatches and other cards alone.
- What the sheet shows, which includes its seed, its colors, each pair that meets and its simulated
  parts. That a name fits its swatch is tested for ASCII and the common alphabets, in one wide font.

These are only tested too.
- That a run with a good file ends with a palette, even if it's suspended or Python dies along the
  way. That it ends with exit code 3 if Python keeps dying.
- That colorsys agrees with CSS's formula.
- That the search finds a good palette. It may fall short where a palette exists, so try other seeds.
- That the harbor example meets 15 for each kind on at least 18 of seeds 1 to 20, with varied
  palettes.
- That the same network and seed give the same palette. The compiler does keep the search from using
  the clock, or any random numbers but the seed's. Tests check that saved seeds still give their
  palettes, for up to 40 routes, or up to 10 with color-blind minimums.
