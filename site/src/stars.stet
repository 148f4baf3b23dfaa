import icons { Icon }
import ./game { most_stars }

pub view Stars(count: Int) {
  <span class="stars" role="img" aria-label="{count} of {most_stars} stars">
    for star in 0..most_stars { <Icon name={icons.star} class.earned={star < count}/> }
  </span>
}
