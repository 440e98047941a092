// Charms of two syllables, on open water.
import ../rules/charm { slanting }
import ./lesson { Chapter, Lesson }

pub const chapter = Chapter {
  title: "First Words",
  lessons: [
    Lesson {
      title: "One Too Many",
      note: "I only wanted one duck, but the Master wants one on each lily pad. Every syllable of my charm sends a copy its own way. Change one, and cast!",
      vocabulary: [:wad, :quack, :eek],
      charms: "quack-eek wad-eek",
      map: """
        .....
        .....
        ..D..
        .....
        .....
        """,
    },
    Lesson {
      title: "Four Square",
      note: "A charm copies every duck at once. And I can never say it the same way twice: exactly one syllable has to change.",
      charms: "wad-quack noo-quack eek-quack",
      map: """
        .....
        .....
        ..D..
        .....
        .....
        """,
    },
    Lesson {
      title: "Now You See Them",
      note: "When two copies land on one square, both vanish. Nudge a whole row along itself and only the ends are left.",
      charms: "wad-eek quack-eek quack-noo",
      map: """
        .......
        .......
        .......
        .DDDD..
        .......
        .......
        .......
        """,
    },
    Lesson {
      title: "Ducks in Two Rows",
      note: "One, two, four, eight. With no rocks about, the order of the charms makes no difference, if I can get my tongue from one to the next.",
      charms: "wad-quack noo-quack wad-quack wad-eek",
      map: """
        .......
        .......
        .......
        ...D...
        .......
        .......
        .......
        """,
    },
    Lesson {
      title: "Slantwise",
      note: "New syllables! Look at the topmost lily pads: those ducks went as far up as they could with every spell.",
      vocabulary: slanting,
      charms: "fizz-quack pip-quack fizz-quack fizz-pip",
      map: """
        .......
        .......
        .......
        ...D...
        .......
        .......
        .......
        """,
    },
    Lesson {
      title: "Fairy Ring",
      note: "A square of four, spread along both slants. The ones in the middle will take care of each other.",
      charms: "wad-quack noo-quack wad-quack wad-noo eek-noo",
      map: """
        .......
        .......
        .......
        .......
        ...D...
        .......
        .......
        """,
    },
  ],
}
