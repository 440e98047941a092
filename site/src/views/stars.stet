import icons { Icon }
import ../rules/score { most_stars }

pub view StarRow(stars: Int) {
  <span class="stars" role="img" aria-label="{stars} of {most_stars} stars">
    for star in 0..most_stars {
      <span class.earned={star < stars}><Icon name={icons.star}/></span>
    }
  </span>
}
