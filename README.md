# Too Many Ducks

A puzzle in a web page. An apprentice meant to summon one duck, and keeps getting the word wrong.
Each syllable of a charm is a direction, and casting it replaces every duck with a copy in each of
those directions. Copies that land together vanish in pairs, so 115 ducks can become one.

Choose a syllable, say another in its place, and cast. The pond shows what will happen before you
do. Get a duck onto every lily pad, and none anywhere else, in as few spells as the poster says.
It works with a mouse, a finger or the keys that "How to play" lists.

There are 24 lessons, a pond of the day, numbered wild ponds, and a workshop where any flock that
you make can be sent to a friend as a link. Stars and the workshop's pond are kept in the browser.

    stet run --watch    # serves the page on port 8080
    stet test           # runs the tests, many of them in Chromium
    stet prove          # proves the claims
    stet release        # writes the site to site/dist, which works from any folder

It's written in Stet, whose pages are experimental. It has only been tried in Chromium.

## The rules

1. After a cast, a square holds a duck exactly when an odd number of copies land there.
2. Copies that land on rocks are lost.
3. Successive charms differ by exactly one syllable.
4. Every target is produced by a legal series of charms.

Where the brief is silent, this page decides as follows.

- The bank is rock, so a copy that leaves the pond is lost.
- A charm keeps its length, and a change replaces the syllable in one place. A pond starts with the
  charm that was last said, so the first spell changes a syllable too.
- A syllable may be said twice. Its two copies cancel like any others.
- A solved pond earns a star, another for making par, and another for using no hint. Undo is free.
  A hint counts until the pond is opened again, or is solved and restarted.
- Par is the fewest spells possible, except in a friend's challenge, where it's how many they took.
  A challenge has at most eight spells, and offers only the syllables that were said in it.

## What's proved

These hold for every pond, flock and charm. The claims are in site/src/rules.

- A cast leaves a duck on exactly the squares that aren't rock and get an odd number of copies.
- In any game, each flock is the one before with the next charm cast on it, each charm differs from
  the one before in exactly one place, and no duck is ever on a rock or outside the pond.
- A change is accepted exactly when it puts a different syllable, from the pond's own list, in a
  place that the charm has. A refused change alters nothing, and Undo keeps the earlier spells.
- A puzzle's target is the last flock of such a game, and the player starts where that game did.
  That covers lessons, wild ponds and links alike, since there's no other way to make a puzzle.
- A puzzle counts as solved exactly when the ducks are on the target's squares and no others.
- Three stars go with par and no hint, and one star with neither. Recording a result never lowers
  any pond's stars.

## What's only tested

- That each syllable's offset matches its arrow.
- That no lesson can be solved in fewer spells than its par. A wild pond's par is checked by the
  same search when the pond is made, and that search is only tested.
- That following the hints solves a puzzle within par. Off the known solution, a hint looks three
  spells ahead, so it may ask for an Undo that wasn't strictly needed.
- That the forecast, the animation and the count of copies agree with the real cast.
- That a link reads back as the game that it came from, and that a malformed one is refused.
- All of the page itself: its buttons, keys, touch, saving and fit on a phone. The tests read the
  pond and the poster back from their pixels, and play every lesson through.

Nothing checks what the sounds sound like, or the advice in the apprentice's notes.

## The code

| In site/src | |
|-|-|
| rules/ | Casting, games, puzzles, hints, wild ponds and links, with no vars or views |
| lessons/ | The 24 lessons, each as a map and a series of charms |
| outing.stet | The ponds that can be visited, and their addresses |
| state/ | The game in progress, saving, keys, sound and the animation's clock |
| paint/ | Everything that's drawn on a canvas |
| views/, app.stet | The markup, with a style sheet beside each view |

The page uses Stet's look, icons, dialog, toasts and shortcuts. It leaves out extra/undo, because a
game already holds all of its steps, and the rules are proved about that list.
