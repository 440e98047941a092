// The pond's canvas, which is painted afresh in every frame.
import browser
import ../paint/easel { Easel }
import ../paint/scene { Scene, paint_scene }
import ../rules/squares { Squares }
import ../state/graphics
import ../state/motion
import ../state/play
import ../state/workshop
import ./descriptions { describe_flock, describe_pond }
import ./placer { Placer }

pub view PondView() {
  task paint {
    restart on graphics.restorations

    await next_draw()
    await keep_painted(document.element("canvas#pond"))
  }

  <canvas
    id="pond"
    role="img"
    aria-label="The pond, with {describe_flock(play.series.now().flock)}"
  ></canvas>

  // This is apart from the canvas's label and the tally, which change with every cast.
  <p class="sr-only">{describe_pond(play.series.pond)}</p>
  if workshop.can_arrange { <Placer/> }
}

fn keep_painted(canvas: HTMLCanvasElement) {
  var easel = Easel(canvas, play.series.pond)
  loop {
    now = await Window.next_frame()
    if not easel.suits(canvas, play.series.pond) { easel = Easel(canvas, play.series.pond) }
    paint_scene(easel, scene_at(if motion.prefers_stillness() { 0.0 } else { now / 1000.0 }))
  }
}

fn scene_at(seconds: F64) -> Scene {
  Scene {
    flock: play.series.now().flock,
    target: play.puzzle?.target() else Squares(),
    forecast: play.forecast,
    casting: motion.casting,
    cursor: workshop.cursor,
    seconds,
  }
}
