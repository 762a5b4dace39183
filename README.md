# Transit Line Color Picker

This program chooses colors for the new routes on a transit map. You list each route's stops and the
colors that riders already know. It keeps those colors, and searches for new ones that make routes
easy to tell apart wherever they cross or share track. It can do that for color-blind riders too.

## A first run
[examples/harbor.json](examples/harbor.json) is a network of seven routes whose colors are locked,
and three new ones. To build the program, you need Stet, Python 3.11 or later and a C compiler.

    stet build
    tmp/main examples/harbor.json --sheet tmp/harbor.svg

The second command prints this report.

    Palette for seed 1:
    Red        #da291c  locked
    Blue       #0057b8  locked
    Green      #00843d  locked
    Yellow     #ffc72c  locked
    Orange     #ed8b00  locked
    Purple     #b0389c  locked
    Silver     #9aa0a6  locked
    Airport    #fa9eb3  new
    Harbor     #06cbff  new
    Crosstown  #01e480  new

    The minimum difference of 20.00 is met by 33 of 33 pairs of neighboring routes.

    Most likely to be confused:
    26.33  Silver  Airport    share a stop
    27.33  Green   Crosstown  cross
    30.63  Blue    Purple     share a stop, both locked
    30.64  Purple  Airport    share a stop
    31.49  Red     Airport    share a stop

    Most alike of those that never meet:
    18.35  Yellow  Orange  never meet, both locked
    22.08  Silver  Harbor  never meet
    29.01  Red     Orange  never meet, both locked

The report gives each route's color, says whether your minimum difference is met, and names the
pairs that look most alike. Each number is the difference between two colors, by the CIEDE2000
formula for typical color vision. About 1 is just noticeable, and black is 100 from white.

Open tmp/harbor.svg to see the swatch sheet. It has a swatch for each route, and a card for each two
routes that meet, with their colors side by side.

For another palette, add `--seed 2` or any other seed. The same network and seed always give the
same palette, so you can get back one that you liked. The seed is 1 unless you give one.

If you move tmp/main, keep tmp/main.foreign beside it. That folder has the Python that converts
colors.

## Describing your network
A network is a JSON file like this one.

```json
{
  "minimum_difference": 20,
  "routes": [
    {"name": "Red", "locked": "#da291c", "stops": ["Museum", "Central", "Docks"]},
    {"name": "Airport", "stops": ["Airport", "Central", "Docks"]},
    {"name": "Ferry", "stops": ["Beach", "Lighthouse"]}
  ],
  "crossings": [["Ferry", "Airport"]]
}
```

- `minimum_difference` is how different two routes have to look if they meet. For thin lines, 20 is
  a good minimum.
- `locked` is a color that riders already know. A route that has none gets a new color.
- Two routes *meet* if they share track or a stop. If two routes cross anywhere else, list them in
  `crossings`, which is optional.

### Spell a shared stop the same on each route
A stop's case and spacing don't matter, but "Café" and "Cafe" are two stops, and so are "King's
Cross" and "Kings Cross". Stops like these, which differ only in accents, punctuation or spaces, are
*nearly alike*. The ʻokina and the marks like it, U+02B9 to U+02BF, count as punctuation, so
"Hawaiʻi" is nearly alike to "Hawai'i" and to "Hawaii".

If two routes have nearly alike stops and don't otherwise meet, the report ends with a row for them,
so that you can mend the spelling if you meant one stop. The palette and the exit code still treat
them as two stops.

    Stops spelled nearly alike, on routes taken never to meet:
    Red  King's Cross  Rapid  Kings Cross

No other difference is pointed out. "Main St" and "Main Street" aren't nearly alike, and nor are
"Łódź" and "Lodz", since Ł is a letter of its own.

### Color-blind riders
To keep routes apart for color-blind riders, add this field, with any of the three kinds.

    "color_blind_minimums": {"protanopia": 10, "deuteranopia": 10, "tritanopia": 8}

Those are good minimums to start with. Try 15 for each if there's room, as there is in the harbor
example. These riders see fewer colors, so higher minimums soon call for very dark or pale ones.

- These minimums apply to two routes that meet, if at least one is new. Two locked routes that are
  under one only get a warning, which doesn't affect the exit code.
- If your seed's palette already meets them, you get that very palette. If it doesn't, the search
  goes on from there. A minimum of 0 only measures, and has no effect on the palette.
- The ordinary minimum comes first, so routes that can't reach it have little room to move.
- Each kind gets a part in the report and on the sheet. The sheet simulates the colors there, but
  labels each swatch with its true color's code.

The program models only the full form of each kind, by Machado's 2009 matrices. It doesn't model the
milder and commoner forms, such as deuteranomaly.

## Saving the sheet
`--sheet FILE` draws the swatch sheet. **It replaces any file of that name, without asking,** unless
that file is your network or its name ends in ".json", in capitals or not. Those are refused before
the search, with exit code 2, and so is a link to one.

## Hiding the pairs that you can't change
No seed changes a pair of two locked routes. To compare seeds without those pairs, add
`--hide-locked-pairs`.

    tmp/main examples/harbor.json --seed 2 --hide-locked-pairs --sheet tmp/harbor.svg

- The lists of the closest pairs fill up from those that remain, and the sheet's cards close up. The
  harbor example then has 21 cards in place of 33. A list with no rows is left out with its heading.
- The palette, the verdicts and the exit code stay the same, and each route keeps its row and
  swatch.
- Two locked routes are still shown if they fall short of the minimum, get a color-blind warning, or
  have nearly alike stops.

## Exit codes
| Code | Meaning |
|-|-|
| 0 | All routes that meet differ by the minimum, and no pair falls short of a color-blind one. |
| 1 | Some pairs fall short. The report and the sheet name them, with the best palette found. |
| 2 | There's a mistake in the network or the command line. Or Python couldn't start, as when main.foreign isn't beside the program. The message says which. |
| 3 | Python failed once it had started, or the report or the sheet couldn't be written. |
| 101 | Stet's runtime stopped the program, as it does if its helper process is killed. |

## Limits
**The search can miss.** It may fall short where a palette exists, so try other seeds.

**Large networks are slow, and more so when many routes meet.** Three new routes take under a
second. A hundred take about 16 seconds if few of them meet, and about 39 if they all share one
stop. Three hundred take over a minute if few meet, and about four minutes if all do. A search that
falls short tries once more, which doubles the time. A run that has to search on for color-blind
minimums takes about three to seven times as long.

**A long name can lose its end on the sheet.** Long names are set smaller to fit their swatches, and
each character outside ASCII is allowed 1.3 em, which is more than most need. A name that's made
largely of wider ones, such as "Ǆ" or "⟹" in DejaVu Sans, may still not fit.

**If Python dies,** it's started again, and you get your seed's usual palette. If that fails too,
the run ends with exit code 3, and no report or sheet. Stet's runtime sets two limits on this.
- It logs a stack trace on standard error for each call that Python dies in, even if the run then
  gives its palette.
- It chooses the exit code in two cases, and neither gives a palette. The code is 2 if Python dies
  as it first starts. It's 101 if what's killed is the runtime's helper process, which starts Python
  and has the program's own name.

## What's proved
Stet's compiler proves the rules below for every input, whatever the search or Python comes up with.
The proofs take the measure of difference and the matching of names on trust, since those are
[only tested](#whats-only-tested). To check it all again, run `stet prove --thorough` and then
`stet test --thorough --scripts`.

**Your network is kept as you wrote it.**
- A file with valid fields is refused exactly if two routes have one name, or a crossing doesn't
  name two different routes.
- Your minimums are kept, and so are each route's name, lock and stops.
- Two routes meet exactly if you listed a stop for both, or a crossing of them.

**A locked color never changes.**

**Every pair that falls short is found, and no other.** The final, rounded colors are what's
measured.
- Two routes fall short if they meet and differ by less than your minimum.
- They fall short with a kind of color blindness if they meet, at least one is new, and they differ
  by less than that kind's minimum as they're seen with it.
- Two locked routes are picked for a warning exactly if they meet and are under that kind's minimum.

**The color-blind search puts the ordinary minimum first.** Which palette it starts from is only
tested.
- It leaves its starting palette alone if that already meets the color-blind minimums.
- It never takes two routes that meet under the ordinary minimum. If they're under it already, it
  never brings them closer.

**You're told of nearly alike stops.**
- Each pair of routes that have such stops and don't meet is listed once, in your file's order. No
  other pair is listed.
- Its row has the earlier route's first such stop, and the later route's first that's nearly alike
  to that one, as you typed them.

**The report lists every shortfall.**
- It begins with your seed, each route's color, the verdict, and every pair that falls short.
- Each color-blind kind that you gave has its own verdict later, and then every pair that falls
  short with it. Any nearly alike stops come last.
- A verdict says "NOT met" exactly if a pair falls short of its minimum.

**A script can trust the exit code,** if the command line is valid and isn't `--help`.
- A code of 0 or 1 means that the report for your file and seed was printed, and any sheet was
  saved.
- Of those two, it's 0 exactly if the palette meets all of your minimums.

**`--hide-locked-pairs` breaks none of these rules.**
- The search is given the same network and seed with it as without it.
- From a list that it applies to, it takes just the pairs of two locked routes, and keeps the others
  in order. Without it, no pair is hidden.

**The sheet spares your networks.**
- It's the only file that's saved, and it's drawn from the same palette, seed and options as the
  report.
- If the name that you gave ends in ".json", there's no search and nothing is saved.
- Once the search has ended, the sheet is saved only after a check that its file isn't your network,
  and isn't a link to a name that ends in ".json".

## What's checked on every run
Python's colorsys runs in a sandbox, with no access to your files or the network. The program checks
each of its answers, and stops with no palette if one of these is false.
- Each batch of colors has the right size, is in range and converts back to what it came from.
- Each new color, once it's rounded, has an HLS lightness from 14.9% to 80%. The search picks from
  15%, so that no route is taken for black, and stops at 80%, so that each shows on white. Rounding
  can take off the last tenth.

It's proved that no new route gets a color that hasn't passed these checks. Python runs both ways of
the round trip, so that isn't a proof that it converts correctly.

## What's only tested
A mistake in one of these jobs could give you a wrong report or sheet, despite the proofs.
- **Reading your file.** The tests cover the JSON, which fields are valid, and colors as hex. They
  check that each color-blind minimum is looked up under its own kind's name.
- **Matching names.** They cover which spellings are the same name, and which are nearly alike.
- **Measuring colors.** They compare the differences with published values, and colorsys with CSS's
  formula. They also check how a color is seen with each kind.
- **The rest of the report.** They cover its layout, the counts in its verdicts, the order of the
  kinds, its lists of the closest pairs, and its warnings about locked routes. They check whether
  two routes are said to share track, share a stop or cross, and that an empty list has no heading.
- **Which lists lose their locked pairs.** They check that `--hide-locked-pairs` applies to the
  report's five and three closest pairs and to the sheet's neighbors, and to nothing else.
- **All that the sheet shows.** That a name fits its swatch is tested for ASCII and the common
  alphabets, in one wide font.

These promises are only tested too.
- **The same network and seed give the same palette.** The compiler does keep the search from using
  the clock, or any random numbers but the seed's. Tests check that saved seeds still give their
  palettes, for up to 40 routes, or up to 10 with color-blind minimums.
- **The search finds a good palette.** For instance, the harbor example meets 15 for each kind on at
  least 18 of the seeds from 1 to 20, with varied palettes.
- **The color-blind search starts from your seed's usual palette,** which is the one that you'd get
  without those minimums.
- **A run with a good file ends with a palette,** even if it's suspended or Python dies along the
  way. If Python keeps dying, it ends with exit code 3.
- **A refused sheet gets its message and exit code,** and any other name is accepted.

## Finding your way in the code
[SPEC.md](SPEC.md) is the owner's brief, and [NOTES.md](NOTES.md) has the rules that a change has to
keep. The code is in src/, and a run goes through it in this order.

| Module | Its job |
|-|-|
| main | It reads the command line, and does all the reading, printing and saving. |
| network | It works out which routes meet. One of its parts reads the file, and the other finds nearly alike stops. Both match names by spelling.stet. |
| anneal | It searches for colors by simulated annealing, and its part goes on for color-blind minimums. |
| candidates | It has Python convert the search's colors, by converter.py, and checks the answers. |
| palette | It finds the pairs that fall short, as color.stet and color_blindness.stet measure them. |
| report, sheet | They show the result. pair_list.stet decides how much of each list they show. |

Each module's tests are beside it. Tests of whole runs are in src/main.tests and src/end_to_end/,
and the scripts in test/ run the built program.
