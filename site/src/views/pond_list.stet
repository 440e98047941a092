// A dialog that lists every pond, with the stars that it has earned.
import ../lessons/book { chapters, lessons }
import ../outing { Place }
import ../state/play
import ../state/progress
import ./sheet { Sheet }
import ./stars { StarRow }

pub view PondList(on.close) {
  <Sheet title="Choose a pond" on.close={on.close()}>
    for chapter in chapters key chapter.title {
      <h3>{chapter.title}</h3>
      <div class="lessons">
        for index, lesson in lessons if chapter.lessons.has(lesson) key index {
          <LessonLink number={index + 1} title={lesson.title} on.follow={on.close()}/>
        }
      </div>
    }
  </Sheet>
}

view LessonLink(number: Int, title: Str, on.follow) {
  place = Place.lesson(number)
  is_current = play.outing.place == place

  <a
    href={place.address()}
    aria-current={if is_current { "page" }}
    autofocus={is_current}
    on.click={on.follow()}
  >
    <b>"{number}"</b>
    <span class="title">{title}</span>
    <StarRow stars={progress.stars(title)}/>
  </a>
}
