# An Island Just as Big

This is a game about judging area by eye. The harbor board shows you a ragged island, called the model, and commissions as much new land in another shape, such as a crescent, a ring or three islets. You spray that land from a dredger, with no gauge. When you finish, the model pours into your outline and shows your shortage or surplus. After six or so commissions, your logbook begins to say whether long coasts or lagoons fool you.

## Running it

The game is a web page, written in Stet, whose pages are experimental. It has been tried only in Chromium. You need Node 22.15 or later to run it, and Chromium and Python 3 to test it.

    stet run --watch                  # serves the page, and prints its address
    stet prove --thorough             # proves the claims
    stet test --thorough --scripts    # runs the tests
    stet release                      # writes the site to site/dist

## Playing a first commission

1. Run `stet run`, and open <http://127.0.0.1:8080/?chart=3&shape=ring>. The model is on one chart, and your water is on the other.
2. Press on your water, and sweep round in one circle that's about three quarters as tall as the chart. Close it, so that it holds a lagoon. Choose Dredge if you want to take sand away.
3. When all four terms under the charts are ticked and the two islands look equal, press Finish.
4. Watch the model pour into your ring. The board then says how far you were over or short, and the game goes in your logbook.

This command plays that same game in a test browser, with a circle whose radius is 45 cells:

    stet eval site/src/playing.tests 'tab = open_game("/?chart=3&shape=ring"); play_ring(tab, 45.0); tab.texts(css(".verdict"))'

It answers `3.9% short Silver seal. Come within 2% for gold.`, since the ring has 2,228 cells and the model has 2,318.

That was free play, which the page opens on. "Next commission" starts a new chart, and "Dare a friend" copies a link to this one. "Today's voyage" is six commissions that are the same for everyone, and they earn points and a rank. To play with a keyboard, tab to your water, aim with the arrows and hold Space. The ? button lists the other keys.

## The rules

### What must always hold

- Area is the exact count of dry cells. Shallows and enclosed water are never land.
- Both charts are 160 by 120 cells, and are always drawn at the same size.
- There's no gauge. Until a game or a voyage's leg is scored, nothing that's written, drawn or styled tells of the size that it wants. Being a copy doesn't depend on size.
- Shape is checked before size. A refusal shows no area, costs nothing and isn't logged.
- Only the first try at a chart is logged or earns points. Any later one is practice, even if the first one's entry has been struck out.
- Once a leg is scored, nothing that the player does changes its points. Striking out its entry leaves the voyage as it was.
- A chart's number always gives the same island, and a voyage's number gives everyone the same six legs. Links and logbooks rely on both.

### Shapes and seals

- Free play has nine commissions, which go round as Crescent, Ring, Three islets, Serpent, Spectacles, Twins, Two atolls, Trefoil and Compass rose.
- Shapes are judged by counts of islands, lagoons and deep bays. So a V passes as a crescent, and both lagoons of Two atolls may be in one island.
- A Trefoil is one island with no lagoon and exactly three deep bays, and isn't a copy, checked in that order. A Y, a T or a clover leaf may pass, but a T with a straight bar has only two bays.
- Dry cells that meet at a corner are one island, and water can't pass between them. A lagoon is any water that's cut off from the chart's edge, which is always sea. Even one cell counts as an island or a lagoon.
- No island may be over three times another, and each lagoon has to be at least a twelfth the size of the land. A bay is deep if it's a quarter the size of the land, divided by the number of bays ordered.
- A miss of up to 2% earns a gold seal, 6% silver and 12% bronze. A miss is shown rounded away from zero.

### Copies

Land is first scaled to the model's area, and is then refused as a copy in either of two cases:

- Over 82% of it lies on the model, once it's been moved, turned or flipped as one piece.
- It has two or more islands, which can each be slid, with no turning or flipping, to cover over 90% of the model between them. They may overlap, but a cell that's covered twice counts once.

### Voyages

- Voyages are numbered 1 to 166,666. Voyage V has six legs, charts 6V−5 to 6V, played in order. From chart 1 on, their commissions go round in free play's order but without the Trefoil, and can't be changed.
- Today's voyage goes by the player's own calendar, at the moment that it's chosen. 1 January 2027 is voyage 1, and so is any earlier date. Once the numbers run out, in 2483, it stays at the last.
- `/?voyage=V` opens a voyage at its first unscored leg, or at its summary, and overrides a chart or a shape. A bad number is ignored.
- Entering or leaving a voyage asks before it discards unfinished land, and leaving starts free play on a new chart. Opening the leg that's already in hand keeps its land.
- A leg is judged, poured and logged like any game. No model is shown before its leg.
- A leg earns 100 points, less 2 for each 1% of its miss as shown, rounded down and never under 0. They appear, in that tab's harbor and logbook, once the pour has ended. A complete voyage ranks Admiral from 576, Captain from 528, Mate from 456, and otherwise Deckhand.
- If a leg's chart has had a score outside the voyage, the leg says beforehand that it's practice, and earns 0. If two tabs have the same leg, the first to finish counts. The other says that it's practice, and shows that leg's points after its own pour.
- A voyage is begun when its first leg is scored, and the logbook lists the last begun first. The summary offers today's voyage and "Another voyage", a random one that hasn't been begun.
- The summary's dare links to `?voyage=V&beat=T`, and a leg has no dare of its own. T is ignored unless it's a whole number from 0 to 600. It's kept only in the address, so it outlasts a reload, but not leaving the voyage.

### The logbook's findings

- To inflate an estimate is to make you stop short. You stop when your land looks equal to the model, so whatever makes your own land look larger shows as a shortage. The logbook doesn't weigh the model's coast.
- The findings and the plot go by a fixed coast for each commission, since land that's left too thin has a longer coast for that reason alone. Against a round island of the same area, those are Crescent 2.0×, Ring 2.4×, Three islets 1.9×, Serpent 2.5×, Spectacles 2.8×, Twins 1.6×, Two atolls 3.2×, Trefoil 1.8× and Compass rose 2.1×. The table has each game's own coast.
- Effects and margins are those of ordinary least squares on that figure and on having a lagoon, so that neither is blamed for the other. That takes several shapes, and a few games of two whose figures are only 0.1 apart won't do.
- A finding gives its effect as a range, from one end of its 90% margin of error to the other. A habit is named only if it's over 1% and outside that margin.

### Saving

- The logbook stays in the browser. Unfinished land isn't saved, so the browser asks before the page is left or reloaded.
- When a save fails the page says so, and a voyage goes on in that tab, unsaved.
- A game that was finished two seconds before a crash outlasts it, and so does striking one out. Each save is copied to a spare among the browser's files, and the page says so if the browser refuses that.
- Whatever only the spare has comes back a moment after the page opens. A voyage then moves on past those legs, unless there's already sand in the water. Finish waits for that moment, for up to ten seconds from the opening.

### Damage

- An entry that's damaged or repeats a chart is left out, and so is a voyage that's damaged or repeats a number. Neither costs any other entry or voyage. Everything is left out if the text has no list of entries. The logbook says that it's damaged until the next save.
- A damaged entry's chart counts as struck out, if its number can be read or it's a scored leg's.
- Unless the spare has it, a damaged voyage starts again at its first leg, and the charts that it had scored are practice. If that happens while a later leg is in hand, that leg is logged but earns nothing.
- Damage never stops a save. The next save keeps all that could be read, and sets the old text aside whole. It's under `logbook.replaced` for as long as there's room beside the logbook, and otherwise in a file under `logbook.damaged/`. If there's no room for that either, the page says that no copy was kept.

### The screen

- If the browser restarts its graphics, both charts are drawn again by themselves, and the game goes on.
- In high contrast, the seals on the commissions and on a voyage's route keep their colors, and are numbered 1 for gold, 2 for silver and 3 for bronze.

## Limits

### Spotting copies

- A cut tracing may pass if it's turned or mirrored, or if its pieces are joined by a thread.
- A plain shape is now and then refused as a copy, and the plumper it is, the more often.
- Each of the two cases is found by a search, which may fall a little short of the best fit. The search for islands moves only the five largest about, and drops any others into the gaps, so it falls further short on land with more islands than any commission accepts.
- Land that's close to a limit can be caught at one size and pass at another.

These figures come from wider trials than the tests make:

| Search | Tried on | Result |
|-|-|-|
| One piece | 2,000 lands, against every slide at every degree | It came within 1% of the best fit on 1,924, and was 2.4% of the land short at worst. |
| Islands | 256 lands of two or three islands | It came within 1% of the best fit on 250, and was 3.6% of the model short at worst. |
| Islands | 500 strewn tracings for each count of pieces | It caught all in two pieces, 499 in three, 472 in five and about half in eight. |

### Findings

- The fixed coasts won't suit every player's drawing.
- A player with no habit gets a "Yes" to a given question in about one logbook in twenty, and "Just the opposite" as often.
- Trouble with one commission can be reported as a habit with coasts or lagoons.

### Storage

- A voyage and its entries take about 16 KB of the 5 MB that a browser allows, so there's room for some 300.
- A game whose save failed is forgotten at a reload, and its chart gets another first try.
- A logbook that's cut short loses its entries, unless the spare has them. Only a save writes the spare, so a logbook may have none until its next one.
- If the browser's files never answer, no spare is written, and the page doesn't say so.

## What's proved

A proof covers every input, where a test tries only some. No proof rules out a hang or a crash, or says what the page draws. Saving and reading back are only tested. So is spotting a copy, and "a copy" here means land that the searches find to be one.

### Measuring

- A score's two areas are the counts of dry cells in the model and in the land that was judged.
- Islands and bodies of water are found exactly: each is whole and in one piece, and no cell is missed or counted twice. The lagoons are the bodies of water that don't reach the chart's edge.
- The bays are just the water that's inside a rope round the land and isn't a lagoon. Each is in one piece, and holds its own anchor.
- The chart's edge is always water, and the water that you start with has no dry cell.

Where the rope lies is only tested, and so is that a bay isn't split in two.

### Judging

- Land is scored exactly when it has the ordered islands, lagoons and deep bays, has fair shares and no puddle, and isn't a copy, all at the figures above. A refusal names a term that the land does break.
- The model itself, handed back cell for cell, is always refused. No island that's scored is under a seventh of the land.
- Apart from "Not a copy", the checklist and the refusals don't depend on the model, so they can't hint at its size.
- The percentage is the miss rounded away from zero to a tenth, and the seals follow their limits exactly.
- The pour counts each dry cell of both charts once, and what's left behind or left bare is exactly the shortage or surplus.
- Changing the commission before you finish keeps the chart and its model.

The counts that each commission orders are only tested, except the Trefoil's, and so is the order of the checks.

### The logbook

- The logbook never has a chart twice. A new chart's entry goes at the end, and a later try changes nothing, whatever has been struck out. Striking one out leaves just the others, unchanged and in order.
- Taking in the spare changes no scored leg, and brings each voyage at least as far as the spare had it. The charts that have then had their first try are exactly those that had in either copy.
- A commission's best seal is the best that its entries earned, and the average miss lies between the best and the worst that are shown.
- Two games of one commission are judged by the same coast. A habit is named exactly when it's over 1% and outside its margin. Nothing is measured from under five games, and a lagoon's effect takes at least six, with two of each kind.

It's only tested that the spare's entries and legs come back as they were, that the average is the mean, and that an effect is ever measured. So are the fixed coasts, and each effect's size and margin.

### Voyages

- Voyage V's legs are charts 6V−5 to 6V. No two legs share a chart, and none is a Trefoil.
- A leg's points follow the rule above exactly. Only an exact match earns 100, a closer land never earns less, and practice earns 0. The ranks follow their limits, and only a complete voyage has one.
- Only a voyage's next leg can be scored. It's practice exactly when its chart has been logged before, even if that entry was struck out. It's logged like any game, and changes no other voyage.
- Nothing that's done to a logbook changes a scored leg, and no voyage is in it twice. The logbook gives a voyage's first unscored leg or its summary, and knows exactly which voyages haven't been begun.

Each leg's commission, today's voyage, the voyages' order and the sum of a total are only tested.

### The page

These claims trust Stet's experimental model of a page.

- Only a score that the board has just given is logged or scores a leg, and an entry is struck out only after a yes. The game writes to storage only when it does one of those.
- The buttons that enter or leave a voyage discard unfinished land only after a yes.

It's only tested that a finished game does get logged, what else its entry has, which entry is struck out and what counts as unfinished. That the page goes by the other proved rules is only tested too.

## What's checked as it runs

- No model suits any of the eight commissions that voyages use. That's proved, but only because each model is checked as it's made, and thrown away if it does.
- A saved logbook is checked as it's read. That the damaged parts are left out and the sound ones kept is only tested.

## What else is only tested

- Checksums pin every cell of 108 charts, to show that a number keeps its island.
- The tests look for a gauge by comparing the page's words, attributes and pixels for land that's too large, just right and too small. They read only a list of attributes and a sample of pixels, so a small mark could be missed.
- Each search for a copy is tested at its limit, at several sizes, on random tracings, and against a slow search of every slide.
- The findings are compared with a regression that was solved separately, and with simulated players whose habits are known.
- The jet, the length of a coast, and that making a model ends with one ragged island have plain tests.
- The page tests read back its words, figures and pixels. They try older logbooks, interrupted strokes, two tabs, full storage and whole voyages. After every event, they check that a score is that of the two charts in play, that its land is final, and that a leg has its own chart and commission.
- The scripts in test/ drive a real browser. They kill it, slow its files, restart its graphics, turn on high contrast, and save over large and damaged logbooks with little room.

## Changing the code

In site/src, rules/ has no state or views, paint/ draws on canvases, and views/ has the markup. The files beside them hold the state, and each one's first line gives its job. Start from game.stet for play, and from journal.stet for saving. Tests are in the .tests file that's named for their subject, and share the steps in playing.tests, sailing.tests and bookkeeping.tests.

### Keeping old links and logbooks

- Links are `?chart=C&shape=S` and `?voyage=V&beat=T`. Links and logbooks both call a commission by its name in the code, such as `three_islets`.
- Most charts pass over an island that's too small or would suit a commission in `first_eight`. So changing one of those commissions' terms can change a chart's island, as changing the generator can. If a checksum in rules/order.tests fails, undo the change, and don't write in a new one.
- A new commission mustn't join `first_eight`, which also gives the voyages their legs. The Trefoil isn't in it, so about one model in four has three deep bays, and a tracing of that is refused only as a copy.
- The logbook is saved under `logbook`, and its spare is the file `logbook.spare`. An older logbook may have no `voyages` or `struck_out`, and has to open all the same. Without `struck_out` it doesn't know which charts were struck out, and may log them again.
- An older release can't read an entry for a commission that it lacks, as one from before the Trefoil can't read a Trefoil's.

### Stet's parts

The page uses Stet's look, icons, data table, tabs, dialog, toasts, tooltips, shortcuts and undo. It leaves out extra/zoomable and extra/panes, since zooming or resizing one chart would break the shared scale. The logbook is a storage slot with a spare file, and isn't in the `:unsent` area or in records, since those would mean moving logbooks that nearly fill the browser's room. There's no part for plots, so the logbook's is plain SVG. The summary's legs are pictures with captions, in a fixed order, so they're a list and not a data table.
