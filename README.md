# An Island Just as Big

A game about judging area by eye. The harbor board shows you a ragged island, and wants as much new land in another shape: a crescent, a ring, three islets, or one of six more. You spray it from a dredger, with no gauge. When you finish, the model pours into your outline, and what's left behind or left bare is your shortage or surplus. After six or so commissions, the logbook begins to say whether long coasts or lagoons fool you.

Press and sweep on your water to spray, and choose Dredge to take sand away. With a keyboard, tab to the chart, aim with the arrows and hold Space. The ? button has the other keys. "Dare a friend" copies a link to the same chart.

The page opens on free play. "Today's voyage" is six commissions that are the same for everyone, for points, a rank and a total that you can dare a friend to beat.

It's written in Stet, whose pages are experimental, and it has been tried only in Chromium. It needs Node 22.15 or later, and its page tests need Chromium. The scripts in test/ need Python 3 as well.

    stet run --watch                  # serves the page, and prints its address
    stet prove --thorough             # proves the claims
    stet test --thorough --scripts    # runs the tests
    stet release                      # writes the site to site/dist

## The rules

- Area is the exact count of dry cells. Shallows and enclosed water are never land.
- Both charts are 160 by 120 cells, and are always drawn at the same size.
- If the browser restarts its graphics, both charts are drawn again by themselves, and the game goes on.
- A chart's number always gives the same island, since links and logbooks rely on it. Most charts pass over an island that's too small or would suit one of the first eight commissions, so changing one of their terms can break this, as changing the generator can. The Trefoil came later and has no say, so about one model in four has its three deep bays, and a tracing of that is refused only as a copy.
- There's no gauge. Until the score, nothing that's written, drawn or styled tells of the size that's wanted, and being a copy doesn't depend on size.
- Shape is checked before size. A refusal shows no area, costs nothing and isn't logged.
- Free play has nine commissions, which go round as Crescent, Ring, Three islets, Serpent, Spectacles, Twins, Two atolls, Trefoil and Compass rose. A Trefoil is one island with no lagoon and exactly three deep bays, and isn't a copy, checked in that order.
- Shapes are judged by counts of islands, lagoons and deep bays. So a V passes as a crescent, a Y, a T or a clover leaf may pass as a trefoil, and both lagoons of Two atolls may be in one island.
- Dry cells that meet at a corner are one island, and water can't pass between them. A lagoon is any water that's cut off from the chart's edge, which is always sea. Even one cell counts as an island or a lagoon.
- No island may be over three times another, and each lagoon has to be at least a twelfth the size of the land. A bay is deep if it's a quarter the size of the land, divided by the number of bays ordered.
- Land is a copy if over 82% of it lies on the model, once it's been scaled to the same area, and moved, turned or flipped as one piece.
- Land of two or more islands is also a copy if, once it's all been scaled to the model's area, its islands can each be slid, with no turning or flipping, to cover over 90% of the model between them. They may overlap, but a cell that's covered twice counts once.
- A miss of up to 2% earns a gold seal, 6% silver and 12% bronze. A miss is shown rounded away from zero.
- Only the first try at a chart is logged. Any later one is practice, even if the entry has been struck out. A logbook that was saved before it remembered such charts doesn't know them, and may log them again.
- In high contrast, the seals on the commissions and on a voyage's route keep their colors, and are numbered 1 for gold, 2 for silver and 3 for bronze.
- The logbook stays in the browser. Unfinished land isn't saved, so the browser asks before the page is left or reloaded.
- A game that was finished two seconds before a crash outlasts it, and so does striking one out. Each save is copied to a spare among the browser's files, and the page says so if it can't be. Whatever only the spare has comes back a moment after the page opens, and a voyage then moves on past those legs, unless there's already sand in the water. Finish waits for that moment, for up to ten seconds from the opening.
- Damage never stops a save. The next save keeps all that could be read, and sets the old text aside whole in the browser's storage. It's under `logbook.replaced` for as long as there's room beside the logbook, and otherwise in a file under `logbook.damaged/`. If there's no room for that either, the page says that no copy was kept.
- To inflate an estimate is to make you stop short. You stop when your land looks equal to the model, so whatever makes your own land look larger shows as a shortage. The logbook doesn't weigh the model's coast.
- The findings go by a fixed coast for each commission, since land that's left too thin has a longer coast for that reason alone. Against a round island of the same area, those are Crescent 2.0×, Ring 2.4×, Three islets 1.9×, Serpent 2.5×, Spectacles 2.8×, Twins 1.6×, Two atolls 3.2×, Trefoil 1.8× and Compass rose 2.1×. They won't suit every player's drawing. The plot puts each game at its commission's figure, and the table has the game's own coast.
- Effects and margins are those of ordinary least squares on that figure and on having a lagoon, so that neither is blamed for the other. That takes several shapes, and a few games of two whose figures are only 0.1 apart won't do. A habit is named only if it's over 1% and outside its 90% margin of error. So a player with no habit gets a "Yes" to a given question in about one logbook in twenty, and "Just the opposite" as often.
- A finding gives its effect as a range, from one end of that margin to the other.

**Voyages**

- Voyages are numbered 1 to 166,666. Voyage V has six legs, charts 6V−5 to 6V, played in order. From chart 1 on, their commissions go round as Crescent, Ring, Three islets, Serpent, Spectacles, Twins, Two atolls and Compass rose, and can't be changed. A voyage's number always gives everyone the same six legs, so the Trefoil is never one of them.
- Today's voyage goes by the player's own calendar, at the moment that it's chosen. 1 January 2027 is voyage 1, and so is any earlier date. Once the numbers run out, in 2483, it stays at the last.
- `/?voyage=V` opens a voyage at its first unscored leg, or at its summary, and overrides a chart or a shape. A bad number is ignored. Entering or leaving a voyage asks before it discards unfinished land, and leaving starts free play on a new chart. Opening the leg that's already in hand keeps its land.
- A leg is judged, poured and logged like any game. No model is shown before its leg, and until a leg is scored, nothing tells of the size that it wants.
- A leg earns 100 points, less 2 for each 1% of its miss as shown, rounded down and never under 0. They appear, in that tab's harbor and logbook, once the pour has ended. A complete voyage ranks Admiral from 576, Captain from 528, Mate from 456, and otherwise Deckhand.
- A leg's points come only from the first try at its chart, and once it's scored, nothing that the player does changes them. If the chart has had a score outside the voyage, even one that was struck out, the leg says so beforehand, is practice and earns 0. If two tabs have the same leg, the first to finish counts. The other says that it's practice, and shows that leg's points after its own pour.
- Striking out a leg's entry leaves its voyage as it was. A voyage is begun when its first leg is scored, and the logbook lists the last begun first. The summary offers today's voyage and "Another voyage", a random one that hasn't been begun.
- A voyage and its entries take about 16 KB of the 5 MB that a browser allows, so there's room for some 300. When a save fails the page says so, and the voyage goes on in that tab, unsaved.
- A damaged voyage is left out, and costs no entry or other voyage. Unless the spare copy has it, it starts again at its first leg, and the charts that it had scored are practice. If that happens while a later leg is in hand, that leg is logged but earns nothing.
- The summary's dare links to `?voyage=V&beat=T`, and a leg has no dare of its own. T is ignored unless it's a whole number from 0 to 600. It's kept only in the address, so it outlasts a reload, but not leaving the voyage.

**Limits**

- Both searches for a copy may fall a little short of the best fit. The largest shortfall that's been seen is 2.4% of the land as one piece, and 3.6% of the model for two or three islands.
- A cut tracing may pass if it's turned or mirrored, or if its pieces are joined by a thread.
- A plain shape is now and then refused as a copy, and the plumper it is, the more often.
- Trouble with one commission can be reported as a habit with coasts or lagoons.
- A logbook that's cut short loses its entries, unless the spare copy has them. There's no spare until this version of the page has saved.
- If the browser's files never answer, no spare is written, and the page doesn't say so.
- A game whose save failed is forgotten at a reload, and its chart gets another first try.
- A T with a straight bar is no Trefoil, since it has only two bays. A page from before the Trefoil can't read its entries.

## What's proved

The rules are in site/src/rules. Each line below says where its own proof stops, and three gaps are shared:

- No proof rules out a hang or a crash, or says what the page draws.
- Spotting a copy is only tested. It's done by a search, which can miss some tracings. So "a copy" below means land that the search finds to be one.
- Saving the logbook, copying it to the spare, setting a damaged one aside and reading it back are only tested.

**Measuring**

- A score's two areas are the counts of dry cells in the model and in the land that was judged.
- Islands and bodies of water are found exactly: each is whole and in one piece, and no cell is missed or counted twice. The lagoons are the bodies of water that don't reach the chart's edge.
- The bays are just the water that's inside a rope round the land and isn't a lagoon, and each is in one piece. Where the rope lies is only tested, and so is that a bay isn't split in two.
- A bay's anchor is in that bay.
- The chart's edge is always water, and the water that you start with has no dry cell.

**Judging**

- Under every commission, land is scored exactly when it has the ordered islands, lagoons and deep bays, has fair shares and no puddle, and isn't a copy, all at the figures given above. A refusal names a term that the land does break. How many islands, lagoons and bays each commission orders is only tested, except for the Trefoil.
- Land is scored as a Trefoil exactly when it's one island with no lagoon, has just three bays that are at least a twelfth its size, and isn't a copy. The order in which those are checked is only tested.
- The model itself, handed back cell for cell, is refused under every commission. That takes no search.
- No island that's scored is under a seventh of the land.
- Apart from "Not a copy", the checklist and the refusals don't depend on the model, so they can't hint at its size. That being a copy doesn't depend on size is only tested, and land that's close to a limit can be caught at one size and pass at another.
- The percentage is the miss rounded away from zero to a tenth, and the seals follow their limits exactly.
- The pour counts each dry cell of both charts once. What's left behind is exactly the shortage, and what's left bare is exactly the surplus.
- Changing the commission before you finish keeps the chart and its model. That the page does it this way is only tested.

**The logbook**

- It never has a chart twice. A new chart's entry goes at the end, and a later try changes nothing, whatever has been struck out meanwhile. Striking one out leaves just the others, unchanged and in order.
- Taking in the spare copy changes no scored leg, and brings each voyage at least as far as the spare had it. Afterwards the charts that have had their first try are exactly those that had in either copy. That the entries and the legs come back as they were is only tested.
- A commission's best seal is the best that its entries earned.
- The average miss lies between the best and the worst that are shown. That it's their mean is only tested.
- Two games of one commission are judged by the same coast, whatever happened in them. The figures themselves are only tested.
- A habit is named exactly when it's over 1% and outside its margin. Nothing is measured from under five games, and a lagoon's effect takes at least six, with two of each kind. That an effect is ever measured is only tested, and so is working out its size and margin.
- Whatever you do, only a score that the board has just given is logged or scores a leg, and an entry is struck out only after a yes. The game writes to storage only when it does one of those. These claims are in site/src/app.stet, and trust Stet's experimental model of a page. That a finished game does get logged is only tested, and so are the rest of its entry and which entry is struck out.

**Voyages**

- Voyage V's legs are charts 6V−5 to 6V, and no two legs share a chart. None is a Trefoil. Which commission each has, and which voyage is today's, are only tested.
- A leg's points follow the rule above exactly. Only an exact match earns 100, a closer land never earns less, and practice earns 0. The ranks follow their limits, and only a complete voyage has one. That a total is the sum of its legs is only tested.
- Only a voyage's next leg can be scored. It's practice, and adds no points, exactly when its chart has been logged before, even if that entry was struck out. A leg is logged like any game, and changes no other voyage.
- Nothing that's done to a logbook changes a scored leg, and no voyage is in it twice. The voyages' order is only tested.
- The logbook gives a voyage's first unscored leg, or its summary once it has six, and knows exactly which voyages haven't been begun. That the page goes by those answers is only tested.
- The buttons that enter or leave a voyage discard unfinished land only after a yes. These claims trust Stet's model of a page too, and what counts as unfinished is only tested.

## What's checked as it runs

- No model suits any of the first eight commissions. That's proved, but only because each model is checked as it's made, and thrown away if it does.
- A saved logbook is checked as it's read. An entry that's damaged or repeats a chart is left out, and so is a voyage that's damaged or repeats a number, and everything if the text has no list of entries. A damaged entry's chart counts as struck out, if its number can be read or it's a scored leg's. That, and that the sound ones are kept, are only tested. The logbook says that it's damaged until the next save.

## What's only tested

- That a number keeps its island. Checksums pin every cell of 108 charts, and two charts are compared with what the page draws. If one fails, undo the change: new checksums would break old links.
- That there's no gauge on the screen. The page's words are compared for land that's too large, just right and too small, and each refusal's at four sizes. For one ring on three charts, the player's canvases and every element's class, style and other listed attributes are compared during a stroke, after it and after a refusal. The model's chart is compared before and after the stroke. Two voyages' first legs are compared after a refusal, in words, attributes and pixels. Canvases are read along two crossing lines and at every fifth cell, so a small mark between those could be missed.
- Likeness: at its limit, at sizes down to one cell, and for tracings that are given spits, loops, lumps and bites and then moved, flipped, turned and scaled at random. It tries a sample of the land all over the chart at every 10°, and then slides and turns the best fits for as long as that helps. It's tested against a slow search of every slide. In a wider trial against that search, with a turn at every degree, it came within 1% of the best fit on 1,924 lands of 2,000, and was 2.4% short at worst.
- Cut-up copies: at their limit, for tracings that are cut, strewn and scaled at random, for round islets on 100 charts, and against a search of every slide of two islands. In a wider trial with two and three islands, the search came within 1% of the best fit on 250 lands of 256, and was 3.6% short at worst. It moves only the five largest islands about, and drops any others into the gaps, so it falls further short on land with more islands than any commission accepts. Of 500 strewn tracings for each count, it caught all in two pieces, 499 in three, 472 in five and about half in eight.
- What only a real browser shows, by the scripts in test/. They kill it two seconds after a score, restart its graphics at each stage of a game, and read the screen in dark and light high contrast. They save over logbooks of up to 250 voyages, and over three kinds of damage with several amounts of room.
- The rope round the land, against a slow search.
- That a logbook from before the Trefoil opens with the same entries, seals and findings.
- The jet, the length of a coast, and that making a model comes to an end with one ragged island.
- The logbook's effects and margins, against a regression that was solved separately, a printed table, and simulated players whose habits are known.
- That a score is that of the two charts in play, that its land is final, and that a leg is played on its own chart and commission. The page tests check this after every event.
- All else that the page does and draws. Its tests read back the terms, the figures, the table, the plot, the charts' pixels and both ends of the pour. They check that the two charts share a scale, and try interrupted strokes, a second finger, two tabs and full storage. They sail whole voyages, with dares, in two tabs and past midnight, and check that points wait for the pour and that the summary's pictures share a scale.

## The code

In site/src, rules/ has no state or views, paint/ draws on canvases, and views/ has the markup. The state is in game.stet, dredger.stet, helm.stet and journal.stet, and gangway.stet has the ways into a voyage and out of one. graphics.stet hears when the canvases have to be painted again.

It uses Stet's look, icons, data table, tabs, dialog, toasts, tooltips, shortcuts and undo. It leaves out extra/zoomable and extra/panes, since zooming or resizing one chart would break the shared scale. The logbook is a storage slot with a spare file, and isn't in the `:unsent` area or in records, since those would mean moving logbooks that nearly fill the browser's room. There's no part for plots, so the logbook's is plain SVG. The summary's legs are pictures with captions, in a fixed order, so they're a list and not a data table.
