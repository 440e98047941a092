// Lies over the pond in the workshop, and turns clicks and arrow keys into ducks and rocks.
import ../paint/brush { Point }
import ../paint/layout { Layout, picture_size }
import ../state/play
import ../state/workshop
import ./descriptions { describe_square }

pub view Placer() {
  where_to = workshop.cursor.map(square => "at {describe_square(square)}")

  <button
    class="plain placer"
    aria-label="Place a {workshop.piece.name} {where_to else "with the arrow keys"}"
    on.pointermove={point_at(event)}
    on.pointerleave={workshop.point_at(none)}
    on.blur={workshop.point_at(none)}
    on.keydown={steer(event)}
    on.click={
      // A click that comes from a key has no position, and goes where the cursor is.
      if event.click_count > 0 { point_at(event) }
      workshop.place_piece()
    }
  ></button>
}

fn point_at(event: PointerEvent) {
  scale = picture_size / event.width
  layout = Layout { side: play.series.pond.side }
  workshop.point_at(layout.square_at(Point { x: event.x * scale, y: event.y * scale }))
}

fn steer(event: KeyEvent) {
  match event.key {
    "ArrowLeft" => workshop.move_cursor(-1, 0)
    "ArrowRight" => workshop.move_cursor(1, 0)
    "ArrowUp" => workshop.move_cursor(0, -1)
    "ArrowDown" => workshop.move_cursor(0, 1)
    else => return
  }

  event.prevent_default()
}
