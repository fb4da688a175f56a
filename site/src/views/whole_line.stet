// Everyone in one line, however long it is. The observer picks a person, and then what they did.
import widgets/dialog
import ../rules/queue { Queue, Stay }
import ../rules/tap { Act }
import ../shelf
import ../wording
import ./person { Person }

// Another tab may tap meanwhile, so a pick isn't kept as a place in line. If that tab removes an
// arrival, a ticket alone could pass to someone who joined later.
fn identity(stay: Stay) -> (Int, Int) { (stay.ticket, stay.joined) }

pub view WholeLine(queue: Queue, on.close) {
  var picked: (Int, Int)? = none
  live picked_place: Int? = queue.waiting.find_where(stay => @picked == identity(stay))

  fn record(act: Act) {
    shelf.tap(queue.line, act)
    on.close()
  }

  <dialog.Dialog
    class="stack whole-line"
    aria-label="{queue.line.label}: who was it?"
    on.close={on.close()}
  >
    <hgroup>
      <h2>"{queue.line.label}: who was it?"</h2>
      <p>"Pick the person, and then what happened. The first is at the front."</p>
    </hgroup>
    <ol class="everyone">
      for place, stay in queue.waiting key stay.visitor {
        <li>
          <small aria-hidden="true">{place + 1}</small>
          <Person
            stay={stay}
            aria-label="Pick {wording.person(place, stay.has_priority)}"
            aria-pressed={@picked_place == place}
            on.click={@picked = identity(stay)}
          />
        </li>
      }
    </ol>
    <footer class="row">
      for (_, window) in queue.free_windows() key window {
        <button
          class="primary"
          disabled={@picked_place is none}
          on.click={
            place = @picked_place else return
            record(if place == 0 { :reach(window) } else { :reach_from(window, place) })
          }
        >
          "Called to window {window + 1}"
        </button>
      }
      <button
        disabled={@picked_place is none}
        on.click={record(:give_up(@picked_place else return))}
      >
        "Gave up"
      </button>
      <button on.click={on.close()}>"Cancel"</button>
    </footer>
  </dialog.Dialog>
}
