// Every tap of the open study, in which a mistake can be found and removed.
import fields
import icons { Icon }
import extra/data_table { DataTable }
import widgets/dialog
import ../rules/correction
import ../rules/study { Study }
import ../shelf
import ../wording

data Entry { number: Int, time: Text, line: Text, what: Text }
Entry is fields.Fields

// The newest comes first.
fn entries_of(kept: Study) -> List<Entry> {
  var entries = List<Entry>()
  for index, made in reverse kept.taps {
    time = wording.exact_clock(kept.start_of_day() + made.at)
    entries.push(Entry {
      number: index + 1,
      time,
      line: made.line.label,
      what: wording.act(made.act),
    })
  }

  entries
}

action ask_to_remove(entry: Entry) {
  skip if running

  taps = copy shelf.current.taps
  var detail =
    "{entry.time}, {entry.line}: {entry.what}. Everything after it will be worked out again."
  if correction.loses_track(taps, entry.number - 1) {
    detail += " Someone who was seen to give up would no longer be in line by then, so that walkout will become unidentified."
  }

  if await dialog.confirm(
    "Remove this tap?",
    detail: detail,
    accept: "Remove",
    is_destructive: true,
  ) {
    shelf.remove(entry.number - 1, taps)
  }
}

pub view TapLog() {
  live is_editable = shelf.open_id != shelf.sample_id
  live columns = [
    data_table.column("time", "Time"),
    data_table.column("line", "Line", filter: true),
    data_table.column("what", "What happened"),
    data_table.actions_column("Remove"),
  ].filter(column => @is_editable or not column.is_actions)
  live table = data_table.table(entries_of(shelf.current), entry => "{entry.number}", @columns)

  <section class="stack tap-log">
    <hgroup>
      <h2>"Every tap"</h2>
      <p>
        if not shelf.is_running { "This tally has ended. " }
        "These taps are all that's recorded, and the findings are worked out from them."
      </p>
    </hgroup>
    <DataTable table={@table} label="Taps" empty="Nothing has been tapped yet." cards={false}>
      view cell(entry, field) {
        if field == "actions" {
          <button
            class="ghost icon small"
            aria-label="Remove tap {entry.number}"
            on.click={ask_to_remove(entry)}
          >
            <Icon name={icons.trash_2}/>
          </button>
        } else {
          {@table.cell_text(entry, field)}
        }
      }
    </DataTable>
  </section>
}
