// Longer charms, in which a syllable may be said twice.
import ../rules/charm { slanting }
import ./lesson { Chapter, Lesson }

pub const chapter = Chapter {
  title: "Tongue Twisters",
  lessons: [
    Lesson {
      title: "Three’s a Crowd",
      note: "Three syllables now. If three copies land together, two vanish and one very confused duck stays.",
      charms: "wad-quack-noo wad-eek-noo wad-eek-sop",
      map: """
        .......
        .......
        .......
        ...D...
        .......
        .......
        .......
        """,
    },
    Lesson {
      title: "The Stammer",
      note: "A syllable that’s said twice cancels itself. Then a charm of three just slides the whole flock along.",
      charms: "wad-quack-eek noo-quack-eek noo-eek-eek",
      map: """
        .....
        .....
        ..D..
        .....
        .....
        """,
    },
    Lesson {
      title: "Butterfly",
      note: "The picture is the same on the left and the right. Perhaps my charms should be, too.",
      charms: "wad-quack-eek wad-noo-eek wad-quack-eek wad-sop-eek",
      map: """
        .......
        .......
        .......
        ...D...
        .......
        .......
        .......
        """,
    },
    Lesson {
      title: "Clock Face",
      note: "Somewhere in the middle of this one, I think I have to say all four corners at once.",
      vocabulary: slanting,
      charms: "fizz-pip-glub-quack fizz-pip-glub-fizz dab-pip-glub-fizz dab-glub-glub-fizz",
      map: """
        .......
        .......
        .......
        ...D...
        .......
        .......
        .......
        """,
    },
    Lesson {
      title: "Sunflower",
      note: "Five syllables, oh dear. A column, a cross and a row ought to do it, if I stammer in the right places.",
      charms: "wad-quack-eek-noo-sop eek-quack-eek-noo-sop wad-quack-eek-noo-sop wad-quack-eek-sop-sop",
      map: """
        .......
        .......
        .......
        ...D...
        .......
        .......
        .......
        """,
    },
    Lesson {
      title: "Echo",
      note: "The Master’s secret: a charm that’s cast twice makes its own shape, twice as wide. All the copies between cancel.",
      charms: "wad-quack-eek wad-noo-eek wad-quack-eek wad-sop-eek wad-quack-eek",
      map: """
        .........
        .........
        .........
        .........
        ....D....
        .........
        .........
        .........
        .........
        """,
    },
  ],
}
