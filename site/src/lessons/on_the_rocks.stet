// Ponds with rocks, where the order of the charms matters.
import ./lesson { Chapter, Lesson }

pub const chapter = Chapter {
  title: "On the Rocks",
  lessons: [
    Lesson {
      title: "Mind the Rock",
      note: "A copy that lands on a rock is lost. Sometimes that’s just what I need.",
      charms: "wad-quack-eek wad-noo-eek wad-sop-eek",
      map: """
        .....
        ..#..
        ..D..
        .....
        .....
        """,
    },
    Lesson {
      title: "Taking Wing",
      note: "Among rocks, it matters which charm comes first. This flock has its wings up, so I’d keep away from “sop”.",
      charms: "wad-quack-eek wad-noo-eek wad-quack-eek wad-noo-eek",
      map: """
        .......
        .......
        ..#.#..
        ...D...
        ..#.#..
        .......
        .......
        """,
    },
    Lesson {
      title: "Double Trouble",
      note: "Two ducks to start with. I suspect an echo, with a stammer in the middle to catch my breath.",
      charms: "wad-quack-eek noo-quack-eek eek-quack-eek noo-quack-eek",
      map: """
        #.....#
        ...D...
        .......
        ...#...
        .......
        ...D...
        #.....#
        """,
    },
    Lesson {
      title: "The Garden Wall",
      note: "The one that slips through the gap will have to be trimmed off. Grow them sideways first, then up and down.",
      charms: "wad-quack wad-eek wad-quack noo-quack noo-sop",
      map: """
        ...#...
        ...#...
        ...#...
        ..D....
        ...#...
        ...#...
        ...#...
        """,
    },
    Lesson {
      title: "Stone Circle",
      note: "These stones are very old, and they like things tall. I’d have “noo” and “sop” in every charm.",
      charms: "wad-quack-eek-noo sop-quack-eek-noo sop-wad-eek-noo sop-wad-quack-noo",
      map: """
        #.......#
        .........
        ...#.#...
        ..#...#..
        ....D....
        ..#...#..
        ...#.#...
        .........
        #.......#
        """,
    },
    Lesson {
      title: "Four Families",
      note: "Five ducks in each corner, and nobody in between. I’ll leave “noo” and “sop” alone, and end where I began.",
      charms: "wad-eek-noo-sop quack-eek-noo-sop quack-wad-noo-sop wad-wad-noo-sop eek-wad-noo-sop",
      map: """
        #.......#
        .........
        ....#....
        .........
        ..#.D.#..
        .........
        ....#....
        .........
        #.......#
        """,
    },
  ],
}
