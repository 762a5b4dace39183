# Reviews

## 2027-01-06, of e8a5cd2
I found no wrong palette, verdict or list. Both bugs are in how a run ends when Python fails.

### Bugs
1. **If Python dies during a call, the program panics.**
   - Input: a network that takes a few seconds, such as this one. About a second into the run,
     `kill -9` the run's own python3 process, as the system does when it's short of memory.

         python3 -c 'import json; print(json.dumps({"minimum_difference": 15, "routes":
           [{"name": f"R{i}", "stops": [f"s{i}", f"s{i+1}"]} for i in range(30)]}))' > line.json
         tmp/main line.json

   - Right answer: a message and exit code 3, which README.md gives for "Python failed". Going on
     to the seed's palette would be right too.
   - What it did: in 4 of 10 tries, and 11 of 20 on another network, it ended with exit code 101,
     which README.md doesn't list, and no report. It printed `stopped: Panic at std/foreign.stet:193
     "A call of foreign code failed. …"` and a stack trace. The other tries ended normally.
2. **If Python can't start, the exit code blames the network.** This one is minor, since the message
   says what to do.
   - Input: copy tmp/main to another folder without main.foreign, and run it on examples/harbor.json.
   - Right answer: exit code 3. README.md keeps 2 for a mistake in the network or the command line,
     and there's none.
   - What it did: it printed `stopped: the foreign module src/converter can't start: …`, and ended
     with exit code 2.

### For the owner to decide
- **Should the ʻokina count as an apostrophe?** Lock Red to #da291c with the stop "Kualakaʻi"
  (U+02BB), and Rapid to #d52b1e with "Kualaka‘i" (U+2018). The two spellings look the same, and the
  colors differ by 0.98. The report says "No routes meet.", lists no nearly alike stops, and the exit
  code is 0. "Hawaiʻi" is also unlike "Hawai'i" and "Hawaii", and the Uzbek "Oʻ" is unlike "O'".
  Unicode calls U+02BB a letter, but so it does U+02BC, which counts as an apostrophe here. Making
  these one stop would change saved palettes (rule 4). Making them nearly alike wouldn't.
- **Other spellings of one stop hide a meeting with no warning,** as README.md says. Besides "Main St"
  and "Main Street", I saw it with "A & B" and "A and B", "Nº 1" and "N° 1", and a Persian name typed
  with the Arabic kaf. If both routes are locked, `--hide-locked-pairs` also takes away the last hint,
  which is their row under "Most alike of those that never meet".
- **`--hide-locked-pairs` still shows two locked routes that are under a minimum,** though its ticket
  makes no exception. This is the open question in NOTES.md, and the program does as that says.
- **`--sheet` replaces any other file without asking,** as NOTES.md says. With
  `tmp/main a.json --sheet b.json`, a second network in b.json is lost, and the exit code is 0.

### What I tried
- 200 random networks against a separate Python model of meetings, CIEDE2000 and the three kinds,
  with and without `--hide-locked-pairs`. The locks, pair lists, ordinary verdict's counts, exit codes
  and number of cards all agreed. Rule 9 held, and shuffling the routes changed no palette.
- Saved seeds: on 60 networks, the builds of ebfe58a and 8e09342 gave today's report and exit code,
  and the second gave today's sheet.
- The search: 80 networks with one new route, and a minimum just under the best that a grid of colors
  reaches. Half had color-blind minimums. All 480 runs met them.
- Odd minimums, colors, names and options, 53 pairs of spellings, and files that were empty, cut
  short, doubled, in UTF-16 or had a field twice. None panicked or gave a sheet that wasn't XML.
- The sheet as a link to the network, also one made during the search. A network that was piped in or
  replaced during a run, four runs saving one sheet, a full standard output, Ctrl-C, and a run that
  was suspended for over two minutes.
- Size: 100 new routes took 12 s. Three new routes among 1,500 locked ones took 7 s, and a like
  network with color-blind minimums took 27 s.
- Not tried: looking at a sheet, since I had no SVG renderer. So I don't know whether names outside
  ASCII fit their swatches.

## 2027-01-06, of 1d93ef4
The code is the same as in the review above, so I looked where that didn't. I found no wrong palette,
verdict or list, and one new bug, which is minor.

### Bugs
1. **A name outside ASCII can lose its end on the sheet's cards.**
   - Input: run this with `--sheet`, and view the sheet. I used librsvg, which chose DejaVu Sans.

         {"minimum_difference": 20, "routes": [
           {"name": "Արտաշատ–Մասիս 1", "locked": "#ffc72c", "stops": ["a"]},
           {"name": "Արտաշատ–Մասիս 2", "locked": "#0057b8", "stops": ["a"]}]}

   - Right answer: both whole names, set smaller as long ASCII ones are, since the card has to say
     which route has which color. README.md says that this is tested only for ASCII.
   - What it did: both halves of the card read "Արտաշատ–Մասիս". The 1 is hidden under the second
     swatch, and all but a sliver of the 2 is white on the white page. "Шымкент→Жамбыл 1" loses part
     of its 1. The report and the full-width swatches have the whole names.

The first review's panic is still there, and here's a way to get it every time, with no kill:
`(ulimit -f 64; tmp/main examples/harbor.json)` in bash ends with the same panic and exit code 101,
where README.md gives 3. Its first line blames "too many open files", though the limit is on size.

### For the owner to decide
- **A minimum that's far out of reach can give a worse palette than a lower one.** NOTES.md says that
  the search then tries hardest to keep the worst pair apart. On the harbor example with a minimum of
  60, the worst pair with a new route is 34.71 or less on each of seeds 1 to 20. With 37, it's over
  36.4 on 13 of them. The shortfalls are reported truly, and a change would alter saved palettes
  (rule 4).
- **README.md's times don't hold when every route meets every other,** as at one central station. With
  other runs going on, 100 such new routes took 30 s, or 210 s with color-blind minimums of 4. And 300
  fell short of a minimum of 5 after 8 minutes, where README.md suggests about two.
- **A large network's sheet is one very tall page.** For 100 routes and 850 meetings it's 42,372 pixels
  high. Cairo, which librsvg draws with, refuses an image over 32,767, so it can't be made into one
  PNG at full size that way.

### What I tried
- Looking at sheets: the simulated parts, locked black and white, and names in Cyrillic, Greek, Hebrew,
  Arabic, Georgian and Armenian.
- 150 random networks' sheets against a separate Python model, some with `--hide-locked-pairs`. Every
  heading, verdict, swatch and card agreed in its order, words and colors, true and simulated.
- The search with several new routes: hubs of 2 to 20, a line, a star, five copies of the harbor in one
  file, and the harbor among 80 locked buses. Only minimums of 70 or more made it miss a palette that
  another seed found.
- The same seed in a release build, on one core, and with glibc told not to use FMA or AVX. The reports
  were the same.
- `--sheet` as a pipe, a device, a folder, a hard link, a broken link and a loop of links. Odd seeds and
  file names, the largest minimum, closed standard streams, and the program run through a link, with
  no environment, or with a false colorsys.py on PYTHONPATH.
- A Python that stops answering gave exit code 3 after 130 s. Killing the program left no Python behind.
- Not tried: a browser, another kind of processor, or scripts that DejaVu lacks, such as Chinese.
