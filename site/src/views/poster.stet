// The poster that shows the wanted flock.
import browser
import ../paint/portrait { paint_portrait }
import ../rules/puzzle { Puzzle }
import ../state/graphics
import ./descriptions { describe_flock }

pub view Poster(puzzle: Puzzle) {
  task paint {
    restart on puzzle, graphics.restorations

    await next_draw()
    canvas = document.element("canvas#wanted")
    paint_portrait(canvas, puzzle.recipe.pond, puzzle.target())
  }

  <figure class="poster">
    <h3>"Wanted"</h3>
    <canvas
      id="wanted"
      width="440"
      height="440"
      role="img"
      aria-label="Wanted: {describe_flock(puzzle.target())}"
    ></canvas>
    <figcaption>
      "{puzzle.target().count().with_noun("duck", "ducks")} in {puzzle.par().with_noun("spell", "spells")}"
    </figcaption>
  </figure>
}
