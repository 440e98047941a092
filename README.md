# Too Many Ducks

A puzzle in a web page. An apprentice meant to summon one duck, and keeps getting the word wrong.
Each syllable of a charm is a direction, and casting it replaces every duck with a copy in each of
those directions. Copies that land together vanish in pairs, so 115 ducks can become one.

Choose a syllable, say another in its place, and cast. The pond shows what will happen before you
do. Get a duck onto every lily pad, and none anywhere else, in as few spells as the poster says.
It works with a mouse, a finger or the keys that "How to play" lists.

There are 24 lessons, 300 floods in which a huge flock falls to a few ducks, a pond of the day,
numbered wild ponds, and a workshop where a flock that you make in up to eight spells can be sent to
a friend as a link. There you can whisper syllables into the charm, and so start from any charm that
you like. Stars, unfinished games and the workshop's pond are kept in the browser.

    stet run --watch       # serves the page on port 8080
    stet test              # runs the tests, many of them in Chromium
    stet test --scripts    # also runs those in test/, which need Python 3
    stet prove             # proves the claims
    stet release           # writes the site to site/dist, which works from any folder

It's written in Stet, whose pages are experimental. It has only been tried in Chromium.

## The rules

1. After a cast, a square holds a duck exactly when an odd number of copies land there.
2. Copies that land on rocks are lost.
3. Successive charms differ by exactly one syllable.
4. Every target is produced by a legal series of charms.

Where the brief is silent, this page decides as follows.

- The bank is rock, so a copy that leaves the pond is lost.
- A charm keeps its length, and a change replaces the syllable in one place. A pond starts with the
  charm that was last said, so the first spell changes a syllable too.
- A syllable may be said twice. Its two copies cancel like any others.
- Whenever Cast can be pressed, the forecast, on the pond and under it, is of the spell that it will
  cast, wherever the mouse is. While nothing is picked, resting on a syllable tries it out.
- A solved pond earns a star, another for making par, and another for using no hint. Undo is free.
  A hint counts until the pond is solved and then left or restarted. Going back to the start in the
  spellbook is a restart, but Undo never is, even on a pond that takes one spell.
- For one second after a click or tap on "Next pond" or a winning Cast, another on the same spot
  takes no hint and undoes no spell. The same spot is within 24 CSS pixels of the first, on the
  screen. Keys, and presses elsewhere, work at once. The page can't know what was meant, so a second
  tap that's slower or farther off still counts, and a quick one that's meant has to be made again.
- Every pond that has a puzzle keeps its unfinished game: the spells, and whether a hint counts, but
  not a syllable that's only picked. A pond that was left solved opens at its start, with no hint.
  A challenge has one game, however its link is written.
- Back and Forward show a pond that has a puzzle just as a reload would, and never lose an unfinished
  game's spells or hint.
- The 50 unfinished games that were played most recently are kept. A cast, Undo, Restart or hint is
  playing, and opening a pond isn't. A game with no spell and no hint isn't one of the 50, even if a
  browser holds it already, so it never pushes another out. One that's back at its start with a hint
  is. A game that has been pushed out stays gone, even if the spell that pushed it is undone.
- Tabs on different ponds never save over each other's games. On the same pond each tab plays its
  own game, and the latest move is the one saved, with that tab's hint or lack of one. That leaves a
  way around a hint, which the owner has accepted.
- A pond is begun if it would open with a spell cast or a hint counted. "Ponds" writes "begun" on
  each such flood and lesson, and on today's Pond of the Day, as things stand when it's opened.
- A saved game that isn't a legal, unfinished game of its pond is ignored, and so is one that goes
  on past a win. If it can be read, and has a spell or a hint, it's one of the 50 until its pond is
  played or it gets too old.
- If the browser won't save a game, play goes on, and nothing is said. That page remembers the game
  until it's reloaded or dropped by the browser, or another page saves a move on that pond. So there
  Back and Forward show more than a reload would.
- Par is the fewest spells possible, except in a friend's challenge, where it's how many they took.
  A challenge has at most eight spells, and offers only the syllables that were said in it.
- A challenge's link begins with a check, as in `?challenge=14-749-b..55.351.0718`. If its code is
  cut short, or has one wrong character, it's refused. Links that were sent before that, such as
  `?challenge=b..55.351.0718`, still open. They have no check, so a cut one may open another puzzle.
- A wild pond, or a pond of the day, takes three or four spells and wants at least one duck.
- A wild number or a date always gives the same puzzle, since people share those addresses.
- Each day has its own seed and its own stars. Two seeds can happen to give the same pond: from 2027
  to 2036, 11 days repeat an earlier one.
- Stars that are in a browser stay good. They're saved under a lesson's title, a day's date or a
  flood's grade and number, so a lesson can't be renamed without moving its stars. Wild ponds and
  challenges save none. The total at the top of the page counts lessons alone.
- If the browser restarts its graphics, the pond and the poster come back by themselves once it can
  draw again. The game and the picked syllable stay as they were.
- On every pond, a screen reader finds the size and each rock just after the pond's picture, in
  reading order: "5 by 5, with 1 rock at row 2 column 3". A cast doesn't announce that again.
- A browser has one workshop. Every tab that has it open shows the latest move, whichever made it.
- "Put it back" returns the workshop to how it stood after the last piece was placed, syllable was
  whispered or spell was cast, so a resize, the eraser or Restart can be taken back. That lasts
  until the workshop is left or reloaded, or another tab changes it. It only ever returns the
  workshop's own work.

### Whispers

In the workshop, Whisper or the key G puts the picked syllable into the charm without casting it.

- A whisper never moves a duck or a rock, and isn't a spell, so Undo and Restart don't take it back.
- Only the workshop's charm can be whispered. No other pond has the button, and G does nothing there.
- A whisper changes the charm that the pond starts with. So, like placing a piece, it can't be done
  under a spell: Whisper is disabled, and G does nothing, until the spells are undone or restarted.
  A later whisper could break rules 3 and 4.
- Afterward nothing is picked, and the same syllable of the charm is still chosen, as after a cast.
- A whisper is saved and shown in other tabs, as a placed duck is.
- Placing a piece, resizing the pond or choosing the charm's own length keeps the charm. Another
  length, or "Back to one duck", brings the usual one.
- A challenge starts with the whispered charm, and knows nothing of what was whispered away. Every
  link that opened before there were whispers gives the same puzzle.

### Floods

Each grade has floods numbered 1 to 100, at addresses such as `?flood=drizzle-12`.

| Grade | Pond | Ducks at the start | Par |
|-|-|-|-|
| Drizzle | 7 by 7 | 15 or more | 2 |
| Downpour | 9 by 9 | 30 or more | 3 |
| Deluge | 11 by 11 | 50 or more | 4 |

- Every flood can be solved in its par, and none in fewer spells.
- A flood's address always gives the same puzzle. An address that also names another kind of pond
  opens that one, as it did before there were floods.
- Solving a flood changes no other pond's stars.
- The floods' own solutions have a pattern in common, which the owner has left for players to find.
- A flood wants one to five ducks. Its rocks and its starting flock match on left and right, and
  some way of making par leaves fewer ducks with every spell.
- In a Downpour or a Deluge, always casting a change that leaves the fewest ducks, short of none,
  doesn't make par, however ties are broken.
- No two floods start with the same flock, even turned or flipped. Each grade has at least 40
  different wanted flocks, and rocks in at least half of its ponds.
- Every flood offers the five straight syllables. Its charm has three syllables up to number 15,
  four up to 55, and five after that, so the later ones have more ways to go wrong.
- After a win, "Next pond" leads to the grade's next number that has no star, going round from 100
  to 1. If there's none, the button is "More ponds".
- A grade's "Play on" leads to its begun flood that was played most recently. If there's none, it
  leads to the lowest number with no star, else the lowest with fewer than three, else number 1. If
  that's the flood that has just been solved, it opens again at its start, with no hint.

## What's proved

These hold for every pond, flock and charm. They're proved of the game's rules, and not of the page
around them. That the page makes the move you asked for, draws it, saves it and shows the saved game
when you come back is only tested. Unless it says so, a proof doesn't rule out a panic, which is a
move that stops with an error. The claims are in site/src/rules, site/src/floods, game.stet,
kept.stet and outing.stet, with three about the page in app.stet.

**Casting**

- A cast leaves a duck on exactly the squares that aren't rock and get an odd number of copies.
- In any game, each flock is the one before with the next charm cast on it, each charm differs from
  the one before in exactly one place, and no duck is ever on a rock or outside the pond.
- A change is accepted exactly when it puts a different syllable, from the pond's own list, in a
  place that the charm has. A refused change alters nothing, and Undo keeps the earlier spells.
- A syllable's spoken direction, such as "up and left", is the way that its copy goes.
- The list of a flock's ducks, or of a pond's rocks, has each of them once and nothing else, in
  reading order. A flock's count is the length of its list.
- The forecast that's worked out for a charm leaves ducks on exactly the squares that the cast does.

**Puzzles**

- A game begins with the pond, the syllables, the charm and the ducks that it's given, less any
  ducks that are on rocks.
- Every puzzle can be solved: its target is what a legal series of charms leaves, and has at least
  one duck. That covers lessons, floods, wild ponds, days and challenges alike.
- On every pond but the workshop, the player's game has the pond, the start and the syllables of
  that pond's puzzle. No other game can be judged against it.
- A puzzle counts as solved exactly when the ducks are on the target's squares and no others.
- The search for a shorter solution finds one if there is one, within the spells it's told to try.
- The par of a wild pond or a pond of the day is three or four, and no game solves it in fewer.
- A change that a hint names is legal, and leaves a way to finish within par. A hint never asks to
  undo more spells than were cast.

**Stars**

- A pond earns stars only when it's solved: one, another within par, and another with no hint.
- A hint counts against the game that it's taken from. Casting and Undo don't wipe it out, and
  Restart does so only on a solved pond.
- Except by a key, the page never takes a hint, undoes, restarts or goes back in the spellbook until
  it has found that the press isn't a second tap. Telling which presses those are is only tested.
- Only lessons, floods and days save stars, each under a name. A win keeps the best result under
  that name, and changes no other name's stars.
- Solving a flood changes no other pond's stars, and no two days share their stars or their seed.
  That no two lessons share their stars is only tested.

**Kept games**

- Whatever was kept, a pond opens with a legal game of its own puzzle that isn't solved.
- What's kept of an unfinished game opens as that same game, with every spell and its hint. Nothing
  is kept of a solved one, or of one with no spell and no hint, and a pond with nothing kept opens
  at its start with no hint.
- A lesson, a flood, a day or a wild pond never shares its kept game with another pond. That two
  different challenges don't share one is only tested.
- What's kept of an unfinished game counts as begun exactly when it has a spell or a hint. Finding
  those games in the browser, and leaving a damaged one unmarked, is only tested.
- A game is pushed out exactly when 50 that are marked as later have a spell or a hint. So a game
  with neither never pushes another out, none is pushed out while there are 50 or fewer, and the
  latest never is. That each move marks its game as the latest, and that the browser's games are the
  ones counted and removed, is only tested.

**Floods**

- There's a check for floods, and a test runs it on all 300. A puzzle that passes it has its grade's
  size, starting ducks and par, can't be solved in fewer spells, and wants one to five ducks. Its
  rocks and its starting flock match on left and right, and some way of making par leaves fewer
  ducks with every spell. In a Downpour or a Deluge, no game that always leaves the fewest ducks,
  short of none, makes par.
- The flood after a win is the nearest one on in its grade that has no star, going round. There's
  none only if all the others have a star.
- "Play on" chooses the latest of the begun floods that were found, else the lowest with no star,
  else the lowest with fewer than three, else number 1.
- A flood's name in an address, such as `drizzle-12`, reads back as that flood.

**The workshop and links**

- Placing a duck or a rock changes that square alone, and a new length of charm moves neither.
- Placing a piece, resizing the pond or choosing the charm's own length keeps the starting charm.
  Any other length brings the usual one.
- A whisper is accepted exactly when it's in the workshop, there's no spell in the spellbook, and
  it's a change that could be cast. It changes that one syllable, and a refused one alters nothing.
- A whisper never moves a duck or a rock, and never changes the count of spells.
- A game becomes a challenge exactly when it has at most eight spells and ends with a new flock that
  isn't empty. The challenge has that game's pond, start and spells, and offers just the syllables
  of its starting charm and its spells. That its link gives a friend that same game is only tested.
- A new link's code is refused if it has lost any number of characters from its end, or has any one
  character changed. Other damage, such as two swapped characters, can open another puzzle.
- An old link is never refused for having no check. That it gives the puzzle that it always has is
  only tested.
- Reading a link's code and making a challenge of it never panic, whatever the code holds.

## What's checked as the page runs

- That only the workshop's pond is set out by hand. Anywhere else it would panic, and change nothing.
- That a lesson's or a flood's charms are a legal series that leaves a new flock. The tests build
  all 24 and all 300.

## What's only tested

- That each syllable's arrow and key match its offset.
- That no lesson can be solved in fewer spells than its par. A test runs the proved search on each.
- That an address keeps its puzzle. The tests pin wild ponds 1 to 300, every day of 2027 and a few
  later ones, and two of them on the page too. No two days of 2027 have the same pond. They pin
  every flood as well.
- That no two floods start alike, and that each grade has 40 wanted flocks and enough rocks. Flocks
  that are only moved, turned or flipped are counted as one.
- A grade's count of solved floods and of stars.
- That making a wild pond comes to an end. All 999,999 were made once, outside the tests.
- That a browser's saved stars, games, workshop and sound setting are still read, and that each
  lesson has a name of its own.
- That there's always a hint, and that following the hints solves a puzzle within par. Off the known
  solution, a hint looks three spells ahead, so in a challenge of five spells or more it may ask for
  an Undo that wasn't needed.
- That the forecast on the page is of the charm that Cast will say.
- The forecast's counts of copies that pair up or are lost, and the paths that copies fly.
- That a link reads back as the game that it came from, and that a damaged one with no check is
  refused or reads as some other legal game.
- That resizing the workshop's pond keeps what still fits, and that "Put it back" restores the rest,
  and never brings in another pond's game.
- That a whisper is saved and can be put back, that "Back to one duck" brings the usual charm, and
  that a friend can solve the link from any mix of whispers and spells.
- That two tabs keep each other's stars and games, and each other's moves in the workshop.
- That play goes on when the browser won't save a game.
- That Back and Forward show each pond as it was last left, with the back/forward cache on.
- That the pond and the poster look as they did, after Chromium's graphics process is made to crash.
- All of the page itself: that its buttons, keys and touches make the right moves, that it draws the
  game and its forecast, speaks the rocks, saves each win, and fits a phone. The tests read the pond
  and the poster back from their pixels, and play every lesson through.

Nothing checks what the sounds sound like, or the advice in the apprentice's notes. The tests read
the words that a screen reader is given, but the page hasn't been tried with one.

## The code

| In site/src | |
|-|-|
| rules/ | Casting, games, puzzles, hints, wild ponds and links, with no vars or views |
| lessons/ | The 24 lessons, each as a map and a series of charms |
| floods/ | The 300 floods as a line of text each, the check that they pass, how they were found, and which comes next |
| outing.stet | The ponds that can be visited, and their addresses |
| game.stet | A game on one pond: its puzzle, spells, hint and stars |
| kept.stet | What's kept of an unfinished game, and which games make way for newer ones |
| state/ | The game in progress, saving, keys, second taps, sound and the animation's clock |
| paint/ | Everything that's drawn on a canvas |
| views/, app.stet | The markup, with a style sheet beside each view |

The scripts in test/ play the built site in a Chromium of their own, since Stet's test tabs have no
back/forward cache and can't lose a 2D canvas.

The page uses Stet's look, icons, dialog, toasts and shortcuts. It leaves out extra/undo, because a
game already holds all of its steps, and the rules are proved about that list. "Put it back" keeps
just one earlier pond. Unfinished games don't use storage.slot, in which two tabs can save over each
other, or storage.records, which loads only after a pond has opened. "Ponds" doesn't use
widgets/tabs for the grades, since each one has its "Play on" link in view, and a tab can't hold one.
