// A dialog that lists every pond, with the stars that it has earned.
import icons { Icon }
import ../lessons/book { chapters, lessons }
import ../outing { Place, wild_ponds }
import ../state/play
import ../state/progress
import ../state/travel
import ./sheet { Sheet }
import ./stars { StarRow }

pub view PondList(on.close) {
  var today = travel.today()
  var wild_number = 1 + Random.below(wild_ponds)

  <Sheet title="Choose a pond" on.close={on.close()}>
    <div class="ponds outdoors">
      <PondLink place={:daily(@today)} title="Pond of the Day" on.follow={on.close()}>
        <Icon name={icons.sunrise}/>
      </PondLink>
      <PondLink place={:wild(@wild_number)} title="A Wild Pond" on.follow={on.close()}>
        <Icon name={icons.dices}/>
      </PondLink>
      <PondLink place={:workshop} title="The Workshop" on.follow={on.close()}>
        <Icon name={icons.flask_conical}/>
      </PondLink>
    </div>
    for chapter in chapters key chapter.title {
      <h3>{chapter.title}</h3>
      <div class="ponds lessons">
        for index, lesson in lessons if chapter.lessons.has(lesson) key index {
          <PondLink place={:lesson(index + 1)} title={lesson.title} on.follow={on.close()}>
            "{index + 1}"
          </PondLink>
        }
      </div>
    }
  </Sheet>
}

view PondLink(place: Place, title: Str, on.follow, children: view()) {
  is_current = play.outing.place == place

  <a
    href={place.address()}
    aria-current={if is_current { "page" }}
    autofocus={is_current}
    on.click={on.follow()}
  >
    <b>children()</b>
    <span class="title">{title}</span>
    if place.record_name() is some(name) { <StarRow stars={progress.stars(name)}/> }
  </a>
}
