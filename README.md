# Transit Line Color Picker

Chooses colors for a transit map, keeping routes that cross or share track easy to tell apart.
It proposes a palette by simulated annealing, names the pairs most likely to be confused, and draws
a swatch sheet with neighboring routes side by side.

## Running it
Building needs Python 3.11 or later and a C compiler. Keep tmp/main.foreign beside the program.

    stet build
    tmp/main examples/harbor.json --sheet tmp/harbor.svg
    tmp/main examples/harbor.json --seed 2

The first run prints [examples/harbor.txt](examples/harbor.txt). Try other seeds for other palettes,
and give the same one again to get a palette back. The seed is 1 unless you give one.

A network is a JSON file:

```json
{
  "minimum_difference": 20,
  "routes": [
    {"name": "Red", "locked": "#da291c", "stops": ["Museum", "Central", "Docks"]},
    {"name": "Airport", "stops": ["Airport", "Central", "Docks"]},
    {"name": "Ferry", "stops": ["Beach", "Lighthouse"]}
  ],
  "crossings": [["Ferry", "Airport"]]
}
```

- Two routes meet if they share track or a stop, or are listed in `crossings`, which is optional.
- `locked` is a color that riders already know. The other routes get new ones.
- Differences are CIEDE2000, which models typical color vision and not color blindness. About 1 is
  just noticeable, black is 100 from white, and 20 is a good minimum for thin lines.

| Exit code | Meaning |
|-|-|
| 0 | All routes that meet differ by the minimum. |
| 1 | Some pairs fall short. The report and the sheet name them, with the best palette found. |
| 2 | There's a mistake in the network or the command line. |
| 3 | Python failed, or the report or the sheet couldn't be written. |

Three new routes take under a second, a hundred about 15 seconds, and three hundred about a minute.
A search that falls short tries once more, which doubles that.

## What's proved
These start from the network as it was read, and hold whatever the search or Python comes up with.
- A palette gives every locked route its locked color.
- Any two routes that meet differ by at least the minimum in their final, rounded colors, or else
  they're among the pairs that fall short. No other pair is among those.

## What's checked on every run
Python's colorsys runs in a sandbox, with no access to your files or the network. Each batch that it
converts has to have the right size, be in range and convert back, or the run stops with no palette.

## What's only tested
- Reading the file, which includes its locks and matching the names of stops and routes.
- The difference measure, against published values.
- That the search finds a good palette. It may fall short where a palette exists, so try other seeds.
- That the same network and seed give the same palette. The compiler does keep the search from using
  the clock, or any random numbers but the seed's.
- That the report, the sheet and the exit code show what was found, and that the sheet never
  replaces the network file.
