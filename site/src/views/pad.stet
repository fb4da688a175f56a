// The buttons for one line. The observer's eyes are on the room, so each button keeps its place and
// its meaning, and is disabled while its tap would be impossible.
import icons { Icon }
import widgets/menus
import ../rules/queue { Queue }
import ../rules/tap { Line, WindowIndex }
import ../shelf
import ../wording { stopwatch }
import ./person { Person }
import ./whole_line { WholeLine }

// How many people show in a line without scrolling it. pad.css gives each their share of its width.
const people_shown = 5

pub view Pad(queue: Queue, line: Line) {
  var is_picking = false

  more = queue.waiting.size - people_shown

  <section class="card pad line-{line.name}" aria-label={line.label}>
    <header>
      <hgroup>
        <h2>{line.label}</h2>
        <p class="count"><b>{queue.waiting.size}</b> " waiting"</p>
      </hgroup>
      <button
        class="key priority"
        aria-label="{line.label}: someone joins with priority"
        on.click={shelf.tap(line, :join_with_priority)}
      >
        <Icon name={icons.star}/>"Priority"
      </button>
      <button
        class="key"
        aria-label="{line.label}: someone is called out of turn"
        disabled={queue.waiting.size < 2 or queue.idle() == 0}
        on.click={@is_picking = true}
      >
        <Icon name={icons.shuffle}/>"Out of turn"
      </button>
      if more > 0 {
        <button
          class="key more"
          aria-label="{line.label}: {more} more in line"
          on.click={@is_picking = true}
        >
          <b>"+{more}"</b> "more"
        </button>
      }
      <WindowsMenu queue={queue} line={line}/>
    </header>
    <div class="door">
      <button
        class="join"
        aria-label="{line.label}: someone joins"
        on.click={shelf.tap(line, :join)}
      >
        <Icon name={icons.plus}/>"Joins"
      </button>
      <ol
        class="people"
        class.has-more={more > 0}
        style.--people-shown={people_shown}
        aria-label="{line.label}: the line, front first"
        tabindex="-1"
      >
        for place, stay in queue.waiting key stay.visitor {
          <li>
            <Person
              stay={stay}
              aria-label="{line.label}: {wording.person(place, stay.has_priority)} gave up"
              on.click={shelf.tap(line, :give_up(place))}
            />
          </li>
        }
      </ol>
      <button
        class="key"
        aria-label="{line.label}: someone unidentified gave up"
        disabled={queue.waiting.is_empty()}
        on.click={shelf.tap(line, :give_up(none))}
      >
        <Icon name={icons.footprints}/>"Gave up"
      </button>
    </div>
    for index, window in queue.windows if window != :closed key index {
      <WindowRow queue={queue} line={line} index={index}/>
    }
    if queue.clerks() == 0 { <p class="muted">"No window is open."</p> }
    if @is_picking {
      <WholeLine queue={queue} on.close={@is_picking = false}/>
    }
  </section>
}

view WindowRow(queue: Queue, line: Line, index: WindowIndex) {
  name = "{line.label} window {index + 1}"
  is_serving = queue.windows[index] is :serving(_)

  <div class="window" class.serving={is_serving} role="group" aria-label={name}>
    <button
      class="key reach"
      aria-label="{name}: next person reaches it"
      disabled={is_serving or queue.waiting.is_empty()}
      on.click={shelf.tap(line, :reach(index))}
    >
      <b>"Window {index + 1}"</b>
      match queue.windows[index] {
        :serving(stay) => <span>
          if stay.has_priority {
            <Icon class="star" name={icons.star} role="img" aria-label="With priority"/>
          }
          "Serving {stopwatch(stay.service)}"
        </span>
        else => if queue.waiting.is_empty() { "Idle" } else { "Next reaches it" }
      }
    </button>
    for next in Line.all {
      <button
        class="key send line-{next.name}"
        aria-label="{name}: sent to {next.label}"
        disabled={not is_serving}
        on.click={shelf.tap(line, :leave(index, next))}
      >
        <Icon name={if next == line { icons.rotate_ccw } else { icons.arrow_right }}/>
        {next.label}
      </button>
    }
    <button
      class="key"
      aria-label="{name}: done"
      disabled={not is_serving}
      on.click={shelf.tap(line, :leave(index, none))}
    >
      <Icon name={icons.check}/>"Done"
    </button>
  </div>
}

view WindowsMenu(queue: Queue, line: Line) {
  <menus.Menu class="ghost small windows" aria-label="{line.label}: open or close windows">
    view label() { "Windows" <Icon name={icons.chevron_down}/> }
    if queue.windows.find(:closed) is some(index) {
      <menus.MenuItem on.click={shelf.tap(line, :open(index))}>
        "Open window {index + 1}"
      </menus.MenuItem>
    }
    for index, window in queue.windows if window != :closed key index {
      <menus.MenuItem disabled={window is :serving(_)} on.click={shelf.tap(line, :close(index))}>
        "Close window {index + 1}"
      </menus.MenuItem>
    }
  </menus.Menu>
}
