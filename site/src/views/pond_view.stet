// The pond's canvas, which is painted afresh in every frame.
import browser
import ../paint/easel { Easel }
import ../paint/scene { Scene, paint_scene }
import ../rules/pond { Pond }
import ../rules/squares { Square, Squares }
import ../state/graphics
import ../state/motion
import ../state/play
import ../state/workshop
import ./placer { Placer }

pub view PondView() {
  task paint {
    restart on graphics.restorations

    await next_draw()
    await keep_painted(document.element("canvas#pond"))
  }

  <canvas
    id="pond"
    role="img"
    aria-label="The pond, with {describe(play.series.now().flock)}"
  ></canvas>

  // This is apart from the canvas's label and the tally, which change with every cast.
  <p class="sr-only">{describe_pond(play.series.pond)}</p>
  if workshop.can_arrange { <Placer/> }
}

// Says where a flock is, for someone who can't see it.
pub fn describe(flock: Squares) -> Text { whereabouts(flock.list(), "duck", "ducks") }

fn describe_pond(pond: Pond) -> Text {
  "{pond.side} by {pond.side}, with {whereabouts(pond.rocks(), "rock", "rocks")}"
}

fn whereabouts(squares: [Square], singular: Str, plural: Str) -> Text {
  if squares.is_empty() { return "no {plural}" }
  places = squares.map(square => "row {square.y + 1} column {square.x + 1}").join(", ")
  "{squares.size.with_noun(singular, plural)} at {places}"
}

fn keep_painted(canvas: HTMLCanvasElement) {
  var easel = Easel(canvas, play.series.pond)
  loop {
    now = await Window.next_frame()
    if not easel.suits(canvas, play.series.pond) { easel = Easel(canvas, play.series.pond) }
    paint_scene(easel, scene_at(if motion.prefers_stillness() { 0.0 } else { now / 1000.0 }))
  }
}

fn scene_at(seconds: F64) -> Scene {
  Scene {
    flock: play.series.now().flock,
    target: play.puzzle?.target() else Squares(),
    forecast: play.forecast,
    casting: motion.casting,
    cursor: workshop.cursor,
    seconds,
  }
}
