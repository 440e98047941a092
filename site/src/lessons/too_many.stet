// Huge flocks that collapse to a few. Each was found by working backward from its target.
import ./lesson { Chapter, Lesson }

pub const chapter = Chapter {
  title: "Too Many Ducks",
  lessons: [
    Lesson {
      title: "Oops",
      note: "I practiced while the Master was out. Seventeen ducks! One good word could put most of them away.",
      charms: "wad-quack-eek-noo-noo wad-quack-eek-noo-sop",
      map: """
        .........
        ....D....
        ...DDD...
        ..D...D..
        .DD.D.DD.
        ..D...D..
        ...DDD...
        ....D....
        .........
        """,
    },
    Lesson {
      title: "It Got Worse",
      note: "Fifty-one. The bank is all rock, so any copy that lands there is lost. Watch the count before you cast.",
      charms: "wad-quack-eek-eek-sop wad-quack-noo-eek-sop wad-quack-sop-eek-sop",
      map: """
        D.DD.DD.D
        .D.DDD.D.
        .DDDDDDD.
        DDD...DDD
        ..D.D.D..
        DDD...DDD
        .DDDDDDD.
        .D.DDD.D.
        D.DD.DD.D
        """,
    },
    Lesson {
      title: "Darkest Before Dawn",
      note: "Sometimes there have to be a few more ducks before there can be a lot fewer.",
      charms: "wad-eek-eek wad-quack-eek wad-noo-eek wad-quack-eek",
      map: """
        #.DDDDD.#
        .DD...DD.
        DDDD.DDDD
        ...D.D...
        ..D...D..
        .D.D.D.D.
        D.......D
        DD.....DD
        #D.D.D.D#
        """,
    },
    Lesson {
      title: "Standing Room Only",
      note: "Both sides of this flock match. If I leave “wad” and “eek” alone, they’ll go on matching.",
      charms: "wad-eek-sop-sop-quack wad-eek-noo-sop-quack wad-eek-noo-sop-noo wad-eek-sop-sop-noo",
      map: """
        #..D...D..#
        D.D.....D.D
        DD.......DD
        DDDDDDDDDDD
        ..D.DDD.D..
        .DDDD.DDDD.
        .DDDDDDDDD.
        DDDDDDDDDDD
        D..D...D..D
        D.DD.D.DD.D
        #D.DDDDD.D#
        """,
    },
    Lesson {
      title: "Footsteps on the Path",
      note: "I can hear the Master coming. Seventy-eight ducks, and I need fewer with every spell.",
      charms: "wad-eek-noo-noo wad-eek-sop-noo wad-eek-sop-quack wad-eek-sop-noo",
      map: """
        #D.D.D.D.D#
        ..D.D.D.D..
        DDDDDDDDDDD
        D...D.D...D
        D.DDDDDDD.D
        DD.D...D.DD
        D...DDD...D
        .DDDD.DDDD.
        DDDDDDDDDDD
        D.D.D.D.D.D
        #DDDDDDDDD#
        """,
    },
    Lesson {
      title: "One Duck",
      note: "A hundred and fifteen ducks. All I ever wanted was one. Keep both sides matching, and keep the count falling.",
      cheer: "One duck. One! That’s the last lesson, and the Master says I may try the wild ponds. Or a goose.",
      charms: "wad-eek-sop-quack-sop wad-eek-sop-quack-noo wad-eek-sop-sop-noo wad-eek-sop-sop-quack wad-eek-sop-sop-sop",
      map: """
        #.DDDDDDDDD.#
        DD.DDDDDDD.DD
        DD.DDD.DDD.DD
        .DDDD.D.DDDD.
        .DD...D...DD.
        DDDD.....DDDD
        ..DDDDDDDDD..
        .DDD.D.D.DDD.
        .DDD.DDD.DDD.
        .DD..DDD..DD.
        DD.DD...DD.DD
        D.DDDDDDDDD.D
        #DDDDDDDDDDD#
        """,
    },
  ],
}
