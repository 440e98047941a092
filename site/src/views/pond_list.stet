// A dialog that lists every pond, with the stars that it has earned.
import icons { Icon }
import ../floods/flood { Flood, Grade, floods_in_a_grade }
import ../floods/standing { play_on, solved_in, stars_in }
import ../lessons/book { chapters, lessons }
import ../outing { Place }
import ../state/dialogs
import ../state/listing
import ../state/play
import ../state/progress
import ../state/travel
import ./sheet { Sheet }
import ./stars { StarRow }

pub view PondList() {
  // The grade whose floods are shown in place of the other ponds.
  var chosen: Grade? = none

  fn go_back(from: Grade) {
    @chosen = none
    Window.focus("grade-{from.name}")
  }

  <Sheet title="Choose a pond">
    if @chosen is some(grade) {
      <FloodList grade={grade} on.back={go_back(grade)}/>
    } else {
      <Outdoors/>
      <Grades on.choose={@chosen = value}/>
      <Lessons/>
    }
  </Sheet>
}

view Outdoors() {
  <div class="ponds outdoors">
    <PondLink place={:daily(listing.today)} title="Pond of the Day">
      <Icon name={icons.sunrise}/>
    </PondLink>
    <PondLink place={:wild(listing.wild_number)} title="A Wild Pond">
      <Icon name={icons.dices}/>
    </PondLink>
    <PondLink place={:workshop} title="The Workshop"><Icon name={icons.flask_conical}/></PondLink>
  </div>
}

view Grades(on.choose: Grade) {
  <h3>"Floods"</h3>
  <div class="ponds grades">
    for grade in Grade.all {
      <div class="grade" class.current={is_playing(grade)}>
        <button
          id="grade-{grade.name}"
          class="plain"
          autofocus={is_playing(grade)}
          on.click={on.choose(grade)}
        >
          <b>{grade.title}<Icon name={icons.chevron_right}/></b>
          <Standing grade={grade}/>
        </button>
        <PlayOn flood={play_on(grade, listing.begun, progress.earned)}/>
      </div>
    }
  </div>
}

view Lessons() {
  for chapter in chapters key chapter.title {
    <h3>{chapter.title}</h3>
    <div class="ponds lessons">
      for index, lesson in lessons if chapter.lessons.has(lesson) key index {
        <PondLink place={:lesson(index + 1)} title={lesson.title}>"{index + 1}"</PondLink>
      }
    </div>
  }
}

view FloodList(grade: Grade, on.back) {
  <div class="flood-heading">
    <button class="ghost" autofocus={not is_playing(grade)} on.click={on.back()}>
      <Icon name={icons.arrow_left}/>"All ponds"
    </button>
    <h3>{grade.title}</h3>
    <Standing grade={grade}/>
  </div>
  <div class="ponds floods">
    for flood in grade.floods() key flood.number {
      <PondLink place={:flood(flood)}>
        <span class="sr-only">"{grade.title} "</span>"{flood.number}"
      </PondLink>
    }
  </div>
}

fn is_playing(grade: Grade) -> Bool { play.outing.place is :flood(flood) and flood.grade == grade }

view Standing(grade: Grade) {
  <span class="standing">
    <span>"Par {grade.par}"</span>
    ", "
    <span>"{solved_in(grade, progress.earned)} of {floods_in_a_grade} solved"</span>
    ", "
    <span>{stars_in(grade, progress.earned).with_noun("star", "stars")}</span>
  </span>
}

view PlayOn(flood: Flood) {
  fn follow() {
    travel.reopen_if_solved(:flood(flood))
    dialogs.close()
  }

  <a
    class="play-on"
    href={Place.flood(flood).address()}
    aria-label="Play on: {flood.title()}"
    on.click={follow()}
  >
    "Play on"
  </a>
}

view PondLink(place: Place, title: Str? = none, children: view()) {
  is_current = play.outing.place == place

  <a
    href={place.address()}
    aria-current={if is_current { "page" }}
    autofocus={is_current}
    on.click={dialogs.close()}
  >
    <b>children()</b>
    if title is some(words) { <span class="title">{words}</span> }
    if place.record_name() is some(name) { <StarRow stars={progress.stars(name)}/> }
    if listing.begun.has(place) { <span class="begun">"begun"</span> }
  </a>
}
