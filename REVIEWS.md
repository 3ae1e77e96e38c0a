# Reviews

## 8 January 2027, at abdab43

I read the code and its claims, and played the built page in Chromium. I tried double clicks, keys after the focus is lost, canceled dialogs, a stroke that ends off the chart, the logbook during a pour, odd time zones and calendars, a logbook of 300 voyages, full storage and making room in it, damaged logbooks, and some thousands of altered tracings. There are two bugs.

### 1. A tracing with a loop added wins gold

**Input.** Open `/?chart=3&shape=ring`, and choose the fine nozzle. Trace the model where it stands, with one sweep for each `row:from-to` here, in cells:

    27:68-70  30:64-85  33:65-86  36:62-84  39:59-76  42:61-74  45:57-70  48:55-68
    51:50-70  54:47-76  57:48-80  60:47-77  63:49-74  66:51-74  69:49-72  72:48-73
    75:48-75  78:49-75  81:46-73  84:45-72  87:43-71  90:39-53  90:64-66  93:39-53
    93:64-69  96:38-51  96:67-69  99:39-53  102:43-56  105:50-54

Add a small loop, with one sweep through the (column, row) points (80, 60), (51, 34), (51, 16), (33, 16), (33, 34) and (51, 34). Finish.

**Right answer.** It's refused as a copy. The land has 2,313 cells to the model's 2,318, and 2,000 of them lie on the model with no moving or turning at all. That's 86.5%, and README.md's limit is 82%.

**What it did.** It ticked "Not a copy", and gave "0.3% short" and a gold seal. It measured 78.3%. That's more than the "little short of the best fit" that README.md allows for, since the land was already in place.

- The verdict also changes with size, which README.md rules out for land that isn't close to the limit. Put through the tests' `resized`, this land measures about 87% at scales of 0.94, 1.03 and 1.12, and about 78% at 0.97, 1.06 and 1.09.
- It isn't just this chart. On charts 1 to 100, I gave the whole model a thin loop on a causeway, in 4,476 ways that make a Ring with at least 83% on the model. The rules passed 80 of those, on 14 charts. The worst had 84% on the model and measured 67%. Charts 10 and 74 are among them, and are Ring legs of voyages 2 and 13.

### 2. A large logbook that's damaged isn't set aside, and may never save again

This is minor. It takes damage, and a logbook that fills over half of the browser's room.

**Input.** A saved logbook of 200 voyages and their entries, which is 3.0 million characters. Either (a) cut off its last two characters, or (b) change one entry's commission to `zzz`. Then finish a game.

**Right answer.** README.md says that the next save sets the old text aside and ends the notice of damage, and that there's room for some 300 voyages. With 10 voyages, both cases do that.

**What it did.** In (a), three games in a row each got "Your changes couldn't be saved on this device". After each reload the logbook was still damaged and empty, so there's nothing to strike out to make room. In (b), the game was saved and the old text was overwritten, with no copy kept and no warning.

### For the owner to decide

README.md's rules allow each of these. The first two were tried against the rules, and the rest on the page.

- **A tracing that's cut and mirrored passes.** Chart 2's island, cut at column 80, set 12 cells apart and mirrored, is scored as Twins with exactly the model's area. That worked on 13 of 36 charts. README.md warns of one that's cut and turned, but not of this.
- **So does one whose halves are joined by a thread.** The same halves, 24 cells apart with a bridge two cells wide, are one island, so the rule on cut-up copies doesn't apply. That's scored as a Serpent, 2.2% over, and it worked on 9 of 36 charts. A voyage's points could be won either way.
- **A T with a straight bar isn't a Trefoil.** It's told "you have 2" deep bays, and meets the Serpent's terms. The ticket says that a T may pass.
- **A logbook that's cut short loses everything.** With two characters missing, all 60 entries and 10 voyages were left out. The old text is set aside, but the page can't bring it back.
- **With storage full, a reload gives a leg a second first try,** after its area has been shown.

## 8 January 2027, a second look, at a04a9a4

The code hasn't changed since the review above, so its two bugs stand. I read the code and its claims, and played the released page in Chromium where that review hadn't. I tried:

- Emulated touch on phones and tablets, double taps, a held Enter, shortcuts behind a dialog, the help opened during a stroke, Back, high contrast, and garbled or huge numbers in the address.
- Land of 2 cells, of 14,432 cells and of 204 islands. Nothing stalled the page for a tenth of a second.
- Sorting and paging the logbook, and striking out the only entry on its last page.
- Storage that's blocked, a browser that's killed, and a page that Back restores after another tab has scored its leg.
- The release from before the Trefoil. Its logbook opens unchanged. If it's left open beside the new one, it says that it can't save, and harms no entry.
- Some 460 random steps in two tabs, which logged over 60 games. No entry was lost and no scored leg changed.
- Nine plain shapes against the rules on charts 1 to 2,200. Each model is one island with no lagoon.

There's one more bug.

### 1. Both charts stay blank after the browser's graphics restart

This is minor. Nothing is lost, and it takes a fault outside the page.

**Input.** Open `/?voyage=1` and spray some land. Then have Chromium restart its graphics process, as it does after a driver's reset. I sent it the DevTools command `Browser.crashGpuProcess`.

**Right answer.** The model and the land are drawn again. The browser gives the canvases back within seconds, and the game can't be played without seeing the model.

**What it did.** Both charts became plain blue, with no message, and were still so after ten seconds and a resize. The checklist and Finish stayed as they were. Another stroke brought back the player's land, but not the model. Going to the Logbook and back restores both, but nothing says so, and a reload would cost the land.

### For the owner to decide

- **Trouble with one shape is reported as a habit with lagoons.** Take one game of each of the nine commissions, all exact but for a Serpent that's 15% short. Lagoons get "Just the opposite. They make land look smaller, so you spray more", with between 0.8% and 20.3% more, though every game with a lagoon was exact. More of the same makes it surer: 6.3% to 14.8% after three rounds. That's least squares as README.md gives it, but a player would be misled.
- **A browser that's killed can forget a scored leg, with no warning.** I scored two legs of voyage 1, and killed Chromium about 20 seconds after the second. It reopened at leg 2, as a first try, with that entry gone. `stet doc -v storage` says that up to a minute of saves can be undone, and README.md doesn't.
- **A plain shape is now and then refused as a copy.** Against the rules, a clover leaf of three discs was refused on 32 of the 2,200 charts, a plain crescent on 8, and two or three round islets on 8. Discs of radius 24 and 15 cover 90.3% of chart 822, which is the Twins leg of voyage 137. A refusal costs nothing, but a comment in likeness.stet counts on such shapes passing.
- **In high contrast, the two nozzles that aren't chosen are blank buttons,** and the other commissions' seals all look alike.
