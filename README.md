# An Island Just as Big

A game about judging area by eye. The harbor board shows you a ragged island, and wants as much new land in another shape: a crescent, a ring, three islets, or one of five more. You spray it from a dredger, with no gauge. When you finish, the model pours into your outline, and what's left behind or left bare is your shortage or surplus. After six or so commissions, the logbook begins to say whether long coasts or lagoons fool you.

Press and sweep on your water to spray, and choose Dredge to take sand away. With a keyboard, tab to the chart, aim with the arrows and hold Space. The ? button has the other keys. "Dare a friend" copies a link to the same chart.

It's written in Stet, whose pages are experimental, and it has been tried only in Chromium. It needs Node 22.15 or later, and its page tests need Chromium.

    stet run --watch                  # serves the page, and prints its address
    stet prove --thorough             # proves the claims
    stet test --thorough --scripts    # runs the tests
    stet release                      # writes the site to site/dist

## Where the brief was open

- **What does it mean to inflate an estimate?** You stop when your land looks equal to the model. So a feature inflates your estimates if it makes your own land look larger, which shows as a shortage. The logbook doesn't weigh the model's coast.
- **What is a crescent?** One island, with no lagoon and one deep bay. Every shape is judged by such counts, so a V will pass too.

## The rules

- Area is the exact count of dry cells. Shallows and enclosed water are never land.
- Both charts are 160 by 120 cells, and are always drawn at the same size.
- Shape is checked before size. A refusal shows no area, costs nothing and isn't logged.
- Dry cells that meet at a corner are one island, and water can't pass between them. A lagoon is any water that's cut off from the chart's edge, which is always sea. Even one cell counts as an island or a lagoon.
- No island may be over three times another, and each lagoon has to be at least a twelfth the size of the land. A bay is deep if it's a quarter the size of the land, divided by the number of bays ordered.
- Land is a copy if over 82% of it lies on the model, once it's been centered, scaled to the same area, and turned or flipped.
- A miss of up to 2% earns a gold seal, 6% silver and 12% bronze. A miss is shown rounded away from zero.
- Only the first try at a chart is logged, unless it's struck out. The logbook stays in the browser, and unfinished land doesn't outlast a reload.
- The logbook fits coast and lagoons together, so that neither is blamed for the other. It names a habit only if that's over 1% and outside its 90% margin of error, so now and then it will name one that's chance.

## What's proved

The rules are in site/src/rules. These hold for every call that returns.

- A score's two areas are the counts of dry cells in the model and in the land that was judged.
- Islands and bodies of water are found exactly: each is connected and can't be extended, and no cell is missed or counted twice. Every lagoon is such a body with no dry cell and none on the edge, and their number is that of the bodies that don't reach the edge.
- Land is scored only if it has the ordered numbers of islands and lagoons. It's always scored if the inspection finds no term unmet.
- The model itself, handed back unchanged, is always refused.
- The chart's edge is always water, and open water has no dry cell.
- The pour lists each dry cell of either chart once. The cells left over number exactly the shortage, and those unfilled the surplus.
- The percentage is the miss rounded away from zero to a tenth, and the seals follow their limits exactly.
- The logbook never has a chart twice. Adding an entry, or striking one out, loses no other.

## What's only tested

- The terms on bays, fair shares, puddles and near copies.
- The jet, the length of a coast, and that making a model comes to an end with one ragged island.
- The logbook's findings, against a regression that was solved separately.
- All that the page does and draws. Its tests read back the figures, the table, the plot and the charts' pixels. They check that the two charts share a scale, and try interrupted strokes, a second finger, two tabs and full storage.

## The code

In site/src, rules/ has no state or views, paint/ draws on canvases, and views/ has the markup. The state is in game.stet, dredger.stet, helm.stet and journal.stet.

It uses Stet's look, icons, data table, tabs, dialog, toasts, tooltips, shortcuts and undo. It leaves out extra/zoomable and extra/panes, since zooming or resizing one chart would break the shared scale. There's no part for plots, so the logbook's is plain SVG.
