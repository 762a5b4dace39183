# Notes

## Open questions about the spec
- **Does sharing one stop count as crossing?** The spec speaks of "any other crossings", so it's
  taken to. Those routes have to meet the minimum too.
- **Are the colors that riders already know the locked ones?** They're taken to be. There's no color
  that is preferred but may move.
- **What if two locked routes meet and are too alike?** Both rules can't hold. The locks win, and
  the pair is reported as falling short.

## Rules that must always hold
1. A color that I locked never changes.
2. No two routes that cross or share track are overlooked.
3. Routes that meet differ by at least my minimum, in the very colors that I'm given. If they don't,
   I'm told each pair that falls short, and no other.
4. The same network and seed give me the same palette.
5. A color from Python that's out of range, or doesn't convert back, never gets into my palette.
6. The swatch sheet shows the same colors as the report, and never replaces my network file.
