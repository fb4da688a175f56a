// Someone in line, as a button that shows how long they've waited. A star marks priority.
import icons { Icon }
import ../rules/queue { Stay }
import ../rules/trips
import ../wording { marked, stopwatch }

pub view Person(stay: Stay, ...button) {
  <button class="plain person" class.loss={trips.trip_of(stay) == :repeat} ...>
    if stay.has_priority {
      <Icon class="star" name={icons.star}/>
    } else {
      <Icon name={icons.user_round}/>
    }
    {marked(stopwatch(stay.waited), stay.is_estimate())}
  </button>
}
