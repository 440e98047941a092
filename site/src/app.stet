// Too Many Ducks: a puzzle about a charm that copies every duck at once.
import site
import ./state/play
import ./views/charm_panel { CharmPanel }
import ./views/pond_view { PondView }
import ./views/poster { Poster }
import ./views/spellbook { Spellbook }
import ./views/tally { Tally }

const config = site.Config { base: "./" }

view Page() {
  <div class="page dark">
    <header><h1>"Too Many Ducks"</h1></header>
    <main>
      <section class="brief"><Poster puzzle={play.puzzle}/></section>
      <section class="stage"><PondView/><Tally/></section>
      <section class="controls"><CharmPanel/><Spellbook/></section>
    </main>
  </div>
}
