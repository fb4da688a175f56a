// Asks where someone really went on leaving a window.
import icons { Icon }
import widgets/dialog
import ../rules/tap { Line }

// `summary` says which tap it is. A line that's none means that they were done.
pub view SentTo(summary: Str, current: Line?, on.pick: Line?, on.close) {
  <dialog.Dialog class="stack" aria-label="Where were they sent?" on.close={on.close()}>
    <hgroup>
      <h2>"Where were they sent?"</h2>
      <p>"{summary}. If you change it, everything after it will be worked out again."</p>
    </hgroup>
    <div class="choices">
      for line in Line.all {
        <Choice label={line.label} is_current={current == line} on.pick={on.pick(line)}/>
      }
      <Choice label="Done" is_current={current is none} on.pick={on.pick(none)}/>
    </div>
    <footer class="row"><button on.click={on.close()}>"Cancel"</button></footer>
  </dialog.Dialog>
}

// The focus starts on what the tap says now, so that a stray Enter changes nothing.
view Choice(label: Str, is_current: Bool, on.pick) {
  <button aria-pressed={is_current} autofocus={is_current} on.click={on.pick()}>
    if is_current { <Icon name={icons.check}/> }
    {label}
  </button>
}
