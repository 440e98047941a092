// Takes the charm's place once the wanted flock is on the pond.
import icons { Icon }
import ../rules/puzzle { Puzzle }
import ../rules/score { Stars }
import ../state/dialogs
import ../state/play
import ../state/progress
import ../state/taps
import ./stars { StarRow }

pub view Victory(puzzle: Puzzle, stars: Stars) {
  spells = play.series.spells()

  <div class="victory">
    <h3>"Just enough ducks!"</h3>
    <div class="prize"><StarRow stars={stars}/></div>
    <ul>
      <Feat is_done={true}>"The wanted flock"</Feat>
      <Feat is_done={spells <= puzzle.par()}>
        "{spells.with_noun("spell", "spells")}, with a par of {puzzle.par()}"
      </Feat>
      <Feat is_done={not play.had_hint}>
        if play.had_hint { "With a hint" } else { "Without a hint" }
      </Feat>
    </ul>
    if play.outing.place.next(progress.earned) is some(next) {
      <a class="button primary" href={next.address()} autofocus on.click={taps.guard_spot(event)}>
        "Next pond"<Icon name={icons.arrow_right}/>
      </a>
    } else {
      <button class="primary" autofocus on.click={dialogs.show(:ponds)}>"More ponds"</button>
    }
  </div>
}

view Feat(is_done: Bool, children: view()) {
  <li class.done={is_done}>
    <Icon name={if is_done { icons.check } else { icons.x }}/>children()
  </li>
}
