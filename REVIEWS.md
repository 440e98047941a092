# Reviews

## 2027-01-09, second review, at 0ac047a

This looked where the review below didn't. One more bug was found, in the released site in Chromium
156. The code hasn't changed since that review, so its bug is still open too.

### Bug: the ducks, rocks and poster vanish after the browser restarts its graphics

A browser may restart its graphics process under an open page, as after a driver's reset or when a
phone is short of memory. Here the restart was forced.

1. Open `?lesson=1`.
2. Restart the graphics process: send the DevTools command `Browser.crashGpuProcess`, or end the
   browser's GPU process, even while the tab is hidden.
3. Wait 30 seconds, and go to another tab and back. Press 1, A, F, and choose "Next pond".

The pond and the poster should be drawn again, since the browser gives both canvases back within
seconds, and the game can't be played without them. Instead the poster was blank, and the pond had
no ducks, rocks or water. Only lily pads, shadows and fireflies were drawn, at the wrong size and
in the wrong places. Play went on, and nothing was said. In lesson 2 the poster was back, but the
pond still had no ducks. On `?lesson=20`, the spellbook said "51 ducks" and none could be seen.

A reload mends it, and no saved game or star is lost.

### For the owner to decide

- **A second tap on "Next pond" can cost a star.** On a phone 390 by 844, win lesson 1, and tap the
  right end of "Next pond" twice, half a second apart. The second tap lands on lesson 2's Hint, so a
  win in par there earns two stars. A second tap within a quarter of a second does no harm.
- **The forecast can be of another charm than the one that's cast.** In lesson 2, click noo, and
  rest the mouse on quack. The tiles say noo-quack, but the forecast is quack-quack's, "0 ducks".
  F leaves two.
- **"Ponds" has no way back to some kept games.** Cast a spell in a wild pond, and its link in
  "Ponds" leads to another number. After midnight, yesterday's Pond of the Day isn't there either.
  Both games are kept, but only their addresses open them.
- **The letter keys do nothing with a Russian keyboard layout.** Buttons still work.
- **The Sound button is all but invisible in a light high-contrast theme,** while sound is on.
- **README.md says that site/dist "works from any folder".** It does on a web server, but its
  index.html doesn't start the game when it's opened as a file.

### What was tried, and was right

- 2,000 random moves on nine puzzle ponds of every kind, against a separate model: keys, mouse and
  touch, with and without animation, and hints, Undo, Restart, spellbook rows, links, Back, Forward
  and reloads. The ducks, spellbook, forecast's counts, stars and "begun" marks always agreed.
- 100 wild ponds and 50 days, with a separate solver. Each par is the fewest spells.
- The advice in all 24 of the apprentice's lesson notes, against that solver's solutions.
- The site in a subfolder, in one with a space and an accent in its name, and on plain http, with a
  challenge's link copied from each.
- The day in five time zones, a restart of the browser, a frozen workshop tab, stars after Back, and
  a reload or a dialog during a winning cast.
- Placing ducks at the pond's corners by mouse and touch, a phone on its side, and double clicks in
  "Ponds". The script's memory stayed under 4 MB through 150 casts and 200 clicks with rocks.

No other browser, real phone or screen reader was tried. Touch, keyboard layouts and high contrast
were emulated.

## 2027-01-09, at 59d720c

One bug was found, in the built site in Chromium 156.

### Bug: Back brings up an older game, which loses spells and forgets a hint

It takes one tab and a fresh browser. "Open the site again" means loading its plain address in that
same tab, as a bookmark does.

**Spells are lost.**

1. Open `?flood=deluge-1`, and press 3, X, F.
2. Open the site again, and choose "Ponds" and Deluge's "Play on". Press 3, S, F, 3, X, F. The
   spellbook has three spells.
3. Press the browser's Back twice, which returns to `?flood=deluge-1`.
4. Press 1, W, F, and reload.

Step 3 should show three spells, and step 4 four, since README.md says "Every pond that has a puzzle
keeps its unfinished game". Step 3 showed one spell. Step 4 showed two, wad-eek-sop and noo-eek-sop,
so the two spells of step 2 were gone for good, with no warning.

**A hinted win earns three stars.** Open the site, which shows lesson 1, and open it again. Press
Hint, then the browser's Back, and then 1, A, F. That should earn two stars, "With a hint", since
"A hint counts until the pond is solved and then left or restarted". It said "Without a hint", and
saved three stars. The way around a hint that the owner has accepted takes a second tab.

Both give the right answer if Chromium is started with `--disable-features=BackForwardCache`, so a
test of this needs a browser that has that cache on, as it is by default.

### For the owner to decide

README.md allows each of these, but a player could be hurt by them.

- **A whisper ends "Put it back".** In the workshop, cast three spells, then Restart and whisper, as
  the workbench suggests. "Put it back" is disabled, and the spells are gone. Likewise, place a duck
  at row 1 column 1, choose 7 squares across, and whisper: that duck can't be put back.
- **A hint can cost a star for wrong advice.** On `?challenge=20-1051-b..55.351.2721242127`, press
  3, S, F, H. It says to undo a spell. But 3, W, F, 3, X, F, 3, W, F, 3, X, F makes par from there.
- **A link with two characters swapped can open another puzzle,** with no warning.
  `?challenge=14-749-b..55.351.0718` and the same ending in `0817` want different flocks. So do the
  old link `?challenge=b..55.351.0718` and the same cut short by two characters.
- **Games with nothing in them push out a real one.** Take a hint and cast it in lesson 2. Then cast
  and undo a spell in each of 50 floods. Lesson 2's game is gone, and its hint with it.

### What was tried, and was right

- 700 random workshop moves over two tabs, against a separate model: whispers, spells, pieces, sizes,
  lengths, the eraser, "Put it back", reloads and visits to a lesson. 25 of the links that they made
  were opened and solved in par.
- All 300 floods and 24 lessons, with a separate solver. None can be solved under par, each flood
  falls with every spell, and no Downpour or Deluge is solved by always leaving the fewest ducks.
- Every lesson, two floods, a wild pond and a day, solved by hints after a stray move and a reload.
- Addresses at and past their limits, 300 spells in the workshop, and a hint on an eight-spell
  challenge of 15 by 15, which took a quarter of a second.
- Storage that's full, blocked or cut short, Back to a workshop that another tab had changed, keys
  under a dialog or with Caps Lock, and screens from 320 to 1366 wide.

No other browser, real phone or screen reader was tried.
