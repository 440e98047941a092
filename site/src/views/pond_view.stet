// The pond's canvas, which is painted afresh in every frame.
import browser
import ../paint/easel { Easel }
import ../paint/scene { Scene, paint_scene }
import ../rules/squares { Squares }
import ../state/motion
import ../state/play
import ../state/workshop
import ./placer { Placer }

pub view PondView() {
  <canvas
    id="pond"
    role="img"
    aria-label="The pond, with {describe(play.series.now().flock)}"
    on.mount={await keep_painted(element)}
  ></canvas>
  if workshop.can_arrange { <Placer/> }
}

// Says where a flock is, for someone who can't see it.
pub fn describe(flock: Squares) -> Text {
  ducks = flock.list()
  if ducks.is_empty() { return "no ducks" }
  places = ducks.map(duck => "row {duck.y + 1} column {duck.x + 1}").join(", ")
  "{ducks.size.with_noun("duck", "ducks")} at {places}"
}

fn keep_painted(canvas: HTMLCanvasElement) {
  var easel = Easel(canvas, play.series.pond)
  loop {
    now = await Window.next_frame()
    if not easel.suits(canvas, play.series.pond) { easel = Easel(canvas, play.series.pond) }
    paint_scene(easel, scene_at(if motion.prefers_stillness() { 0.0 } else { now / 1000.0 }))
  }
}

fn scene_at(seconds: F64) -> Scene {
  Scene {
    flock: play.series.now().flock,
    target: play.puzzle?.target() else Squares(),
    forecast: play.forecast,
    casting: motion.casting,
    cursor: workshop.cursor,
    seconds,
  }
}
