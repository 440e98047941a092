// The line under the pond, which counts the ducks, or what the next cast would do to them.
import ../rules/outcome { Outcome }
import ../rules/squares { Squares }
import ../state/play

pub view Tally() {
  <p class="tally" role="status">
    if play.forecast is some(outcome) {
      <Forecast outcome={outcome}/>
    } else {
      {head_count(play.series.now().flock, play.puzzle?.target())}
    }
  </p>
}

view Forecast(outcome: Outcome) {
  "{outcome.flights.size.with_noun("copy", "copies")}"
  if outcome.vanished() > 0 {
    <span class="vanished">" − {outcome.vanished()} in pairs"</span>
  }
  if outcome.lost() > 0 { <span class="lost">" − {outcome.lost()} on rocks"</span> }
  " = "
  <strong>{outcome.ducks().with_noun("duck", "ducks")}</strong>
}

fn head_count(flock: Squares, wanted: Squares?) -> Text {
  if flock.is_empty() and play.series.spells() > 0 {
    return "Not a duck left. Undo will bring them back."
  }

  target = wanted else return flock.count().with_noun("duck", "ducks")

  on_pads = flock.list().count(duck => target.has(duck.x, duck.y))
  strays = flock.count() - on_pads
  filled = "{on_pads} of {target.count().with_noun("lily pad", "lily pads")} filled"
  if strays == 0 { filled } else { "{filled}, {strays.with_noun("stray duck", "stray ducks")}" }
}
