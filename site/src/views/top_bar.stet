// The page's name, and the studies to open, keep as a file or delete.
import browser
import icons { Icon }
import locale
import uploads
import widgets/dialog
import widgets/menus
import widgets/toasts
import ../rules/study { Study }
import ../rules/study_file { Unreadable }
import ../shelf
import ../wording

fn download() {
  Files.download(
    File([study_file.write(shelf.current, shelf.read_clock())], "{shelf.current.name}.json")
  )
}

action open_file(file: File) {
  queue if running

  found = await read_study(file) catch problem {
    toasts.show("“{Files.name(file)}” wasn't opened: {problem.reason}.", kind: :error, duration: 0s)
    return
  }

  shelf.add(found)
}

fn read_study(file: File) -> Study {
  if Files.size(file) > study_file.max_bytes {
    fail Unreadable { reason: "it's too large to be a study" }
  }

  study_file.read(await Files.read_text(file) else "")
}

action ask_to_delete() {
  skip if running

  id = copy shelf.open_id
  question = "Delete “{shelf.current.name}”?"
  detail = "Its taps are only in this browser, unless you've downloaded them."
  if await dialog.confirm(question, detail: detail, accept: "Delete", is_destructive: true) {
    shelf.delete(id)
  }
}

pub view TopBar(on.start) {
  <header class="top-bar">
    <span class="name"><Icon name={icons.tally_5}/>"Counter Queue Study"</span>
    <StudiesMenu/>
    <uploads.FileButton
      class="ghost"
      aria-label="Open a file"
      accept=".json,application/json"
      multiple={false}
      on.files={for file in value { open_file(file) }}
    >
      <Icon name={icons.folder_open}/><span class="wide-only">"Open a file"</span>
    </uploads.FileButton>
    <button class.primary={not shelf.is_running} on.click={on.start()}>"New tally"</button>
  </header>
}

view StudiesMenu() {
  is_sample = shelf.open_id == shelf.sample_id

  <menus.Menu class="ghost">
    view label() { "Studies" <Icon name={icons.chevron_down}/> }
    for (id, kept) in shelf.studies key id {
      <menus.RadioItem checked={id == shelf.open_id} on.click={shelf.open(id)}>
        "{kept.name}, {locale.date(kept.day())}, {wording.clock(kept.start_of_day())}"
      </menus.RadioItem>
    }
    <menus.RadioItem checked={is_sample} on.click={shelf.open(shelf.sample_id)}>
      "Sample morning"
    </menus.RadioItem>
    <hr/>
    <menus.MenuItem on.click={download()}>"Download this study"</menus.MenuItem>
    <menus.MenuItem disabled={is_sample} on.click={ask_to_delete()}>
      "Delete this study…"
    </menus.MenuItem>
  </menus.Menu>
}
