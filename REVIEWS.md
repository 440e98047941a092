# Reviews

## 2027-01-09, at 59d720c

One bug was found, in the built site in Chromium 156.

### Bug: Back brings up an older game, which loses spells and forgets a hint

It takes one tab and a fresh browser. "Open the site again" means loading its plain address in that
same tab, as a bookmark does.

**Spells are lost.**

1. Open `?flood=deluge-1`, and press 3, X, F.
2. Open the site again, and choose "Ponds" and Deluge's "Play on". Press 3, S, F, 3, X, F. The
   spellbook has three spells.
3. Press the browser's Back twice, which returns to `?flood=deluge-1`.
4. Press 1, W, F, and reload.

Step 3 should show three spells, and step 4 four, since README.md says "Every pond that has a puzzle
keeps its unfinished game". Step 3 showed one spell. Step 4 showed two, wad-eek-sop and noo-eek-sop,
so the two spells of step 2 were gone for good, with no warning.

**A hinted win earns three stars.** Open the site, which shows lesson 1, and open it again. Press
Hint, then the browser's Back, and then 1, A, F. That should earn two stars, "With a hint", since
"A hint counts until the pond is solved and then left or restarted". It said "Without a hint", and
saved three stars. The way around a hint that the owner has accepted takes a second tab.

Both give the right answer if Chromium is started with `--disable-features=BackForwardCache`, so a
test of this needs a browser that has that cache on, as it is by default.

### For the owner to decide

README.md allows each of these, but a player could be hurt by them.

- **A whisper ends "Put it back".** In the workshop, cast three spells, then Restart and whisper, as
  the workbench suggests. "Put it back" is disabled, and the spells are gone. Likewise, place a duck
  at row 1 column 1, choose 7 squares across, and whisper: that duck can't be put back.
- **A hint can cost a star for wrong advice.** On `?challenge=20-1051-b..55.351.2721242127`, press
  3, S, F, H. It says to undo a spell. But 3, W, F, 3, X, F, 3, W, F, 3, X, F makes par from there.
- **A link with two characters swapped can open another puzzle,** with no warning.
  `?challenge=14-749-b..55.351.0718` and the same ending in `0817` want different flocks. So do the
  old link `?challenge=b..55.351.0718` and the same cut short by two characters.
- **Games with nothing in them push out a real one.** Take a hint and cast it in lesson 2. Then cast
  and undo a spell in each of 50 floods. Lesson 2's game is gone, and its hint with it.

### What was tried, and was right

- 700 random workshop moves over two tabs, against a separate model: whispers, spells, pieces, sizes,
  lengths, the eraser, "Put it back", reloads and visits to a lesson. 25 of the links that they made
  were opened and solved in par.
- All 300 floods and 24 lessons, with a separate solver. None can be solved under par, each flood
  falls with every spell, and no Downpour or Deluge is solved by always leaving the fewest ducks.
- Every lesson, two floods, a wild pond and a day, solved by hints after a stray move and a reload.
- Addresses at and past their limits, 300 spells in the workshop, and a hint on an eight-spell
  challenge of 15 by 15, which took a quarter of a second.
- Storage that's full, blocked or cut short, Back to a workshop that another tab had changed, keys
  under a dialog or with Caps Lock, and screens from 320 to 1366 wide.

No other browser, real phone or screen reader was tried.
