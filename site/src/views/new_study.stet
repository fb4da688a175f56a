// The form that starts a tally.
import widgets/dialog
import ../rules/study { Name }
import ../rules/tap { Line, max_windows }
import ../shelf

pub view NewStudy(on.close) {
  var name = ""
  var windows: List<Int> = [1, 1, 1]

  fn start() {
    shelf.start(Name.of(@name.trim()) else "Registry visit", @windows)
    on.close()
  }

  <dialog.Dialog aria-label="New tally" on.close={on.close()}>
    <form on.submit={start()}>
      <h2>"New tally"</h2>
      <label>"Name" <input maxlength="80" placeholder="Registry visit" value={edit @name}/></label>
      <fieldset>
        <legend>"Windows that are open now"</legend>
        <div class="counts">
          for line in Line.all {
            <label>
              {line.label}
              <select value={edit @windows[Int(line)]}>
                for count in 0..=max_windows { <option value={count}>{count}</option> }
              </select>
            </label>
          }
        </div>
      </fieldset>
      <p class="muted">
        "The clock starts at once. Begin by tapping in anyone who is already there, front of the line first. The tally stays in this browser."
      </p>
      <footer>
        <button type="button" on.click={on.close()}>"Cancel"</button>
        <button class="primary">"Start the clock"</button>
      </footer>
    </form>
  </dialog.Dialog>
}
