// The page's name, and the menu of studies.
import icons { Icon }
import locale
import widgets/menus
import ../shelf

pub view TopBar(on.start) {
  <header class="top-bar">
    <span class="name"><Icon name={icons.tally_5}/>"Counter Queue Study"</span>
    <menus.Menu class="ghost">
      view label() { "Studies" <Icon name={icons.chevron_down}/> }
      for (id, study) in shelf.studies key id {
        <menus.RadioItem checked={id == shelf.open_id} on.click={shelf.open(id)}>
          "{study.name}, {locale.date(study.day())}"
        </menus.RadioItem>
      }
      <menus.RadioItem
        checked={shelf.open_id == shelf.sample_id}
        on.click={shelf.open(shelf.sample_id)}
      >
        "Sample morning"
      </menus.RadioItem>
    </menus.Menu>
    <button class.primary={not shelf.is_running} on.click={on.start()}>"New tally"</button>
  </header>
}
