# Too Many Ducks

Too Many Ducks is a puzzle in a web page. An apprentice meant to summon one duck, and keeps getting
the word wrong. Each syllable of a charm is a direction, and casting it replaces every duck with a
copy in each of those directions. Copies that land together vanish in pairs, so 115 ducks can become
one.

For each spell, you change one syllable and cast. The aim is to get a duck onto every lily pad, and
none anywhere else. The poster gives the par, which is the number of spells to aim for.

There are 24 lessons, 300 floods in which a huge flock falls to a few ducks, a Pond of the Day and
999,999 wild ponds. In the workshop, you can make a flock of your own and send it to a friend as a
challenge. Your stars, your unfinished games and the workshop's pond are kept in the browser.

## Running it

The game is written in Stet, whose pages are experimental. With Stet installed, run this from the
project's top:

    stet run --watch

Then open <http://127.0.0.1:8080/?lesson=1>. The pond has one duck between two lily pads, and the
poster wants "2 ducks in 1 spell". The charm is quack-eek, which means "in place" and "right".

1. Press 1 to choose the first syllable, quack.
2. Press A to say wad, which means "left", in its place. The line under the pond forecasts
   "2 copies = 2 ducks".
3. Press F to cast wad-eek. A duck lands on each pad, and the page says "Just enough ducks!" and
   gives you three stars. "Next pond" leads to lesson 2.

A mouse or a finger works too, and "How to play" lists all of the keys.

    stet test              # runs the tests, many of them in Chromium
    stet test --scripts    # also runs those in test/, which need Python 3
    stet prove             # proves the claims
    stet release           # writes the site to site/dist

You can put site/dist in any folder of a web server. Opened as a file, the page refuses to run.

## The rules, and what's proved

Each rule is listed once, under its subject and its standing.

- **Proved** rules hold for every pond, flock and charm. They're proved of the game's logic, and not
  of the page around it. Unless it says so, a proof doesn't rule out a panic, which is a move that
  stops with an error.
- **Checked** rules are tested by the page each time that it relies on them, and it panics if one
  is broken.
- **Only tested** rules have been tried on examples.

### Casting

Proved:

- After a cast, a square holds a duck exactly when it isn't rock and an odd number of copies land
  there. The bank is rock, so a copy that leaves the pond is lost.
- Successive charms differ by exactly one syllable. A pond starts with the charm that was last said,
  so the first spell changes one too.
- A change is accepted exactly when it puts a different syllable, from the pond's own list, in a
  place that the charm has. So a charm keeps its length, and may have a syllable twice.
- In any game, each flock is the one before with the next charm cast on it, and no duck is ever on a
  rock. A refused change alters nothing, and Undo keeps the earlier spells.
- The forecast that's worked out for a charm leaves ducks on exactly the squares that its cast does.

Only tested:

- Whenever Cast can be pressed, the forecast, on the pond and under it, is of the spell that it will
  cast, wherever the mouse is. While nothing is picked, resting on a syllable tries it out.
- The forecast counts the copies that pair up or are lost, and each copy flies to its own square.

### Puzzles and par

Proved:

- Every puzzle can be solved. Its target is what a legal series of charms leaves, and has a duck.
- A game begins with its puzzle's pond, syllables, charm and ducks. It's solved exactly when the
  ducks are on the target's squares and no others.
- The search for a solution finds the shortest one, within the spells that it's told to try.
- A wild pond or a Pond of the Day has a par of three or four, and can't be solved in fewer spells.
  Each day has a seed of its own.

Checked:

- A lesson's or a flood's charms are a legal series that leaves a new flock. The tests build them
  all.

Only tested:

- No lesson can be solved in fewer spells than its par. A test runs the proved search on each.
- Making a wild pond comes to an end. All of them were also made once, outside the tests.
- No two days of 2027 have the same pond.

### Hints and stars

Proved:

- A solved pond earns a star, another for making par, and another for using no hint. Undo is free.
- A hint counts until the pond is solved and then left or restarted. Undo never wipes it out, even
  on a pond that takes one spell.
- A change that a hint names is legal, and leaves a way to finish within par. A hint never asks to
  undo more spells than were cast.
- Only lessons, floods and days save stars, each under a name. A win keeps the best result under
  that name, and changes no other name's stars.
- A flood shares its stars with no other pond, and no two days share theirs.

Only tested:

- There's always a hint, and following the hints solves a puzzle within par.
- Going back to the start in the spellbook is a restart.
- Each win is saved, and two tabs keep each other's stars.
- No two lessons share their stars.
- The total at the top of the page counts lessons alone. "Ponds" counts each grade's solved floods
  and stars.

### Floods

| Grade | Pond | Ducks at the start | Par |
|-|-|-|-|
| Drizzle | 7 by 7 | 15 or more | 2 |
| Downpour | 9 by 9 | 30 or more | 3 |
| Deluge | 11 by 11 | 50 or more | 4 |

Each grade has floods numbered 1 to 100. Their own solutions have a pattern in common, which the
owner has left for players to find.

Proved of any puzzle that passes the check for floods, which a test runs on all 300:

- It has its grade's size, starting ducks and par, and can't be solved in fewer spells.
- It wants one to five ducks. Its rocks and its starting flock match on left and right, and some way
  of making par leaves fewer ducks with every spell.
- In a Downpour or a Deluge, always casting a change that leaves the fewest ducks, short of none,
  doesn't make par, however ties are broken.

Proved:

- The flood after a win is the grade's next one that has no star, going round from 100 to 1. There's
  none only if all the others have a star.
- A grade's "Play on" chooses the latest of the begun floods that were found. If there's none, it
  chooses the lowest number with no star, else the lowest with fewer than three, else number 1.

Only tested:

- No two floods start with the same flock. Each grade has at least 40 different wanted flocks, and
  rocks in at least half of its ponds. Flocks that are only moved, turned or flipped count as one.
- Every flood offers the five straight syllables. Its charm has three syllables up to number 15,
  four up to 55, and five after that. The tests hold to this only by pinning every flood.
- "Next pond" leads to the flood after a win. If there's none, the button is "More ponds".
- If "Play on" leads to the flood that has just been solved, that opens at its start, with no hint.

### Unfinished games

Proved:

- What's kept of an unfinished game opens as that same game, with every spell and its hint. Nothing
  is kept of a solved game, or of one with no spell and no hint, and its pond opens at its start,
  with no hint.
- Whatever was kept, a pond opens with a legal game of its own puzzle that isn't solved.
- A lesson, a flood, a day or a wild pond never shares its kept game with another pond.
- What's kept of an unfinished game is begun exactly when it has a spell or a hint.
- A game is pushed out exactly when 50 that are marked as later have a spell or a hint. So a game
  with neither never pushes another out, and one that's back at its start with a hint can.

Only tested:

- Every pond that has a puzzle saves its game, but not a syllable that's only picked. Each challenge
  has one game of its own, however its link is written.
- A cast, Undo, Restart or hint marks a game as the latest, and opening a pond doesn't. So the
  browser keeps the 50 games that were played most recently. One that has been pushed out stays
  gone, even if the spell that pushed it is undone.
- A saved game is ignored if it's damaged, illegal or finished, or goes on past a win. If it can be
  read, and has a spell or a hint, it's still one of the 50 until its pond is played or it's pushed
  out. One with neither isn't, even if a browser holds it already.
- "Ponds" writes "begun" on each flood and lesson, and on today's Pond of the Day, that would open
  with a spell cast or a hint counted. It shows things as they stand when it's opened.
- Tabs on different ponds never save over each other's games. On the same pond each tab plays its
  own game, and the latest move is the one saved, with that tab's hint or lack of one.
- Back and Forward show a pond that has a puzzle just as a reload would, with no dialog open, and
  never lose an unfinished game's spells or hint.
- If the browser won't save a game, play goes on, and nothing is said. That page remembers the game
  until it's reloaded or dropped by the browser, or another page saves a move on that pond. Until
  then "Ponds", Back and Forward show more than a reload would.

### The workshop

In the workshop you set out ducks and rocks, and cast with no target. Whisper, or the key G, puts
the picked syllable into the charm without casting it, so you can start from any charm.

Proved:

- Placing a duck or a rock changes that square alone, and a new length of charm moves neither.
- Placing a piece, resizing the pond or choosing the charm's own length keeps the starting charm.
  Any other length brings the usual one.
- A whisper is accepted exactly when it's in the workshop, there's no spell in the spellbook, and
  it's a change that could be cast. A later one could leave an illegal series of charms.
- A whisper changes that one syllable, and a refused one alters nothing. It never moves a duck or a
  rock, and isn't a spell, so Undo and Restart don't take it back.

Checked:

- Only the workshop's pond is set out by hand.

Only tested:

- Under a spell, no piece can be placed, Whisper is disabled and G does nothing. No other pond has
  the button. After a whisper nothing is picked, and the same syllable is still chosen.
- Resizing the pond keeps what still fits, and "Back to one duck" brings the usual charm.
- A browser has one workshop. Each move is saved, whispers included, and every tab that has it open
  shows the latest, whichever made it.
- "Put it back" returns the workshop to how it stood after the last piece, whisper or spell, so a
  resize, the eraser or Restart can be taken back. That lasts until the workshop is left or
  reloaded, or another tab changes it. It never brings in another pond's game.

### Challenges

A challenge's link begins with a check, as in `?challenge=14-749-b..55.351.0718`.

Proved:

- A game becomes a challenge exactly when it has at most eight spells and ends with a new flock that
  isn't empty.
- The challenge has that game's pond and start, and its par is the number of spells that the sender
  took, which may not be the fewest. It offers just the syllables of its starting charm and its
  spells, so it knows nothing of what was whispered away.
- Such a link is refused if its code has lost any characters from its end, or has any one changed.
- Reading a link's code and making a challenge of it never panic, whatever the code holds.

Only tested:

- A link reads back as the game that it came from, and a friend can solve it, after any mix of
  whispers and spells.

### Addresses, old links and old saves

Proved:

- An old link such as `?challenge=b..55.351.0718` is never refused for having no check.
- A flood's name in an address, such as `drizzle-12`, reads back as that flood.

Only tested:

- An address names its pond by `?lesson=2`, `?day=2027-01-09`, `?wild=1`, `?challenge=…`,
  `?workshop=open` or `?flood=drizzle-12`. If it has several, the first in that order decides.
- An address that names no pond opens the first lesson that's still unsolved, or else the last. If
  it tried to name one, there's a warning.
- An address or an old link always gives the same puzzle, since people share them. The tests pin
  every flood, wild ponds 1 to 300, every day of 2027 and a few others.
- A damaged link with no check is refused, or reads as some other legal game.
- The stars, games, workshop and sound setting that a browser holds are still read. Stars are saved
  under a lesson's title, a day's date or a flood's grade and number, so a lesson can't be renamed
  without moving its stars.

### The page

Proved:

- Except by a key, the page never takes a hint, undoes, restarts or goes back in the spellbook until
  it has found that the press isn't a second tap.
- A syllable's spoken direction, such as "up and left", is the way that its copy goes.
- The list of a flock's ducks, or of a pond's rocks, has each of them once and nothing else, in
  reading order. A flock's count is the length of its list.

Only tested:

- A second tap is a click or tap within one second of one on "Next pond" or a winning Cast, and
  within 24 CSS pixels of it on the screen. Keys, and presses elsewhere, work at once.
- The buttons, keys and touches make the right moves, and each syllable's arrow and key match its
  direction. The tests play every lesson through.
- The page draws the game, and fits a phone. The tests read the pond and the poster from their
  pixels.
- If the browser restarts its graphics, the pond and the poster come back by themselves once it can
  draw again. The game and the picked syllable stay as they were.
- On every pond, a screen reader finds the size and each rock just after the pond's picture, as in
  "5 by 5, with 1 rock at row 2 column 3". A cast doesn't announce that again.

## Known limits

- The game has only been tried in Chromium, and not on a real phone or with a screen reader.
- Nothing checks what the sounds sound like, or the advice in the apprentice's notes.
- The letter keys do nothing with a Russian keyboard layout, though the buttons still work.
- In a light high-contrast theme, the Sound button is all but invisible while sound is on.
- A second tap that's slower or farther off than the rule allows still counts, and a quick one
  that's meant has to be made again.
- Off the known solution, a hint looks three spells ahead. So in a challenge of five spells or more,
  it may cost a star and ask for an Undo that wasn't needed.
- Two tabs on the same pond give a way around a hint's cost, which the owner has accepted.
- "Ponds" has no way back to the kept game of a wild pond, an earlier day or a challenge. Only its
  address opens it.
- A whisper, like a piece or a spell, replaces what "Put it back" would restore. So if you restart
  or shrink the pond and then whisper, what you took away is gone for good.
- A link with two characters swapped can open another puzzle with no warning, and so can an old link
  that's cut short.
- Two days can happen to have the same pond. From 2027 to 2036, 11 days repeat an earlier one.

## The code

| In site/src | What it holds |
|-|-|
| rules/ | Casting, games, puzzles, hints, wild ponds and links, with no vars or views |
| lessons/ | The 24 lessons, each as a map and a series of charms |
| floods/ | The 300 floods as a line of text each, the check that they pass, how they were found, and which comes next |
| outing.stet | The ponds that can be visited, and their addresses |
| game.stet | A game on one pond: its puzzle, spells, hint and stars |
| kept.stet | What's kept of an unfinished game, and which games make way for newer ones |
| state/ | The game in progress (play), opening a pond (travel), saved games (shelf), stars (progress), the workshop, the dialogs, what "Ponds" lists, keys, second taps, sound and animation |
| paint/ | Everything that's drawn on a canvas |
| views/, app.stet | The markup, with a style sheet beside each view |

The claims are in rules/, floods/, outing.stet, game.stet and kept.stet, and those about the whole
page are in app.stet.

The page uses Stet's look, icons, dialog, toasts and shortcuts. It leaves out extra/undo, because a
game already holds all of its steps, and the rules are proved about that list. "Put it back" keeps
just one earlier pond. Unfinished games don't use storage.slot, in which two tabs can save over each
other, or storage.records, which loads only after a pond has opened. "Ponds" doesn't use
widgets/tabs for the grades, since each one has its "Play on" link in view, and a tab can't hold one.

### The tests

A module's own tests are beside it, as rules/pond.tests is beside rules/pond.stet. Those in rules/
share drawings.tests and samples.tests. The page is tested as a whole in app.tests, and by subject
in site/src/tests.

| Subject | Files in site/src/tests |
|-|-|
| Casting | casting, forecast |
| Puzzles | lessons, days_and_wild_ponds |
| Hints and stars | hints, stars |
| Floods | floods, and pond_list for "Play on" |
| Unfinished games | kept_games, fifty_games, history for Back and Forward, and pond_list for "begun" |
| The workshop | workshop, whispers, put_back, workshop_tabs |
| Challenges | challenges, and addresses for damaged links |
| Addresses, old links and old saves | addresses, pinned_puzzles, old_saves |
| The page | keyboard, second_taps, phone, screen_reader, pond_list |

Their shared helpers are in tests/helpers. They open a tab (opening), make moves (playing and
workshop_moves), read the page back (reading and canvases) and write out what a browser holds
(saves). Saved texts, links and fingerprints are written by hand, and each plain model is kept apart
from the code that it checks, so that one slip can't change both.

The scripts test/back.py and test/graphics.py play the built site in a Chromium of their own, since
Stet's test tabs have no back/forward cache and can't lose a 2D canvas.
