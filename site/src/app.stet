// Too Many Ducks: a puzzle about a charm that copies every duck at once.
import icons { Icon }
import site
import widgets/shortcuts { Listener }
import widgets/toasts
import ./game { Game }
import ./rules/advice { advise }
import ./state/dialogs
import ./state/keys
import ./state/motion
import ./state/play
import ./state/progress
import ./state/sound
import ./state/taps
import ./state/travel  // Its tasks open each pond.
import ./state/workshop
import ./views/apprentice { Apprentice }
import ./views/charm_panel { CharmPanel }
import ./views/help { Help }
import ./views/pond_list { PondList }
import ./views/pond_view { PondView }
import ./views/poster { Poster }
import ./views/spellbook { Spellbook }
import ./views/tally { Tally }
import ./views/victory { Victory }
import ./views/workbench { Workbench }

const config = site.Config { base: "./" }

// The page can't get advice without paying for it.
claim never uses advise except [Game.take_hint]

// No control takes a hint or undoes a spell without ruling out a second tap. Only the keys do.
claim before Game.take_hint(_) { Listener.press returned _ or taps.is_repeat returned false }
claim before Game.rewind(_, _) { Listener.press returned _ or taps.is_repeat returned false }

// Nothing changes the workshop's pond behind the back of "Put it back".
claim never uses play.set_out except [workshop.make]
claim never uses play.whisper except [workshop.make]

view Page() {
  <div class="page dark" on.keydown={keys.press(event)}>
    <title>"{play.outing.title} · Too Many Ducks"</title>
    <Masthead/>
    <main>
      <section class="brief">
        <hgroup><p>{play.outing.heading}</p><h2>{play.outing.title}</h2></hgroup>
        if play.puzzle is some(puzzle) { <Poster puzzle={puzzle}/> } else { <Workbench/> }
        <Apprentice/>
      </section>
      <section class="stage"><PondView/><Tally/></section>
      <section class="controls">
        if play.stars is some(stars) and motion.casting is none and play.puzzle is some(puzzle) {
          <Victory puzzle={puzzle} stars={stars}/>
        } else {
          <CharmPanel/>
        }
        <Spellbook/>
      </section>
    </main>
    if dialogs.shown == :ponds { <PondList/> }
    if dialogs.shown == :help { <Help/> }
    <toasts.ToastList/>
  </div>
}

view Masthead() {
  <header>
    <h1>"Too Many Ducks"</h1>
    <span
      class="star-total"
      role="img"
      aria-label="{progress.lesson_stars.with_noun("star", "stars")} from lessons"
    >
      <Icon name={icons.star}/>"{progress.lesson_stars}"
    </span>
    <button class="ghost" aria-label="Ponds" on.click={dialogs.show(:ponds)}>
      <Icon name={icons.map}/><span class="wide-only">"Ponds"</span>
    </button>
    <button class="ghost" aria-label="How to play" on.click={dialogs.show(:help)}>
      <Icon name={icons.circle_question_mark}/><span class="wide-only">"How to play"</span>
    </button>
    <button
      class="ghost icon"
      aria-label="Sound"
      aria-pressed={sound.is_on}
      on.click={sound.toggle()}
    >
      <Icon name={if sound.is_on { icons.volume_2 } else { icons.volume_x }}/>
    </button>
  </header>
}
