// Every tap of the open study, in which a mistake can be found, and removed or changed.
import fields
import icons { Icon }
import extra/data_table { DataTable }
import widgets/dialog
import ../rules/correction
import ../rules/study { Study }
import ../rules/tap { Line, Tap }
import ../shelf
import ../wording
import ./sent_to { SentTo }

data Entry { number: Int, time: Text, line: Text, what: Text, has_left: Bool }
Entry is fields.Fields

fn Entry.summary(self) -> Text { "{@time}, {@line}: {@what}" }

// The taps are those that the observer saw as they began, which another tab may since have changed.
data Changing { entry: Entry, taps: List<Tap> }

const loses_track = "Someone who was seen to give up would no longer be in line by then, so that walkout will become unidentified."

// The newest comes first.
fn entries_of(kept: Study) -> List<Entry> {
  var entries = List<Entry>()
  for index, made in reverse kept.taps {
    time = wording.exact_clock(kept.start_of_day() + made.at)
    entries.push(Entry {
      number: index + 1,
      time,
      line: made.line.label,
      what: wording.act(made.act),
      has_left: made.act is :leave(_, _),
    })
  }

  entries
}

action ask_to_remove(entry: Entry) {
  skip if running

  taps = copy shelf.current.taps
  var detail = "{entry.summary()}. Everything after it will be worked out again."
  if correction.loses_track(taps, entry.number - 1) { detail += " {loses_track}" }

  if await dialog.confirm(
    "Remove this tap?",
    detail: detail,
    accept: "Remove",
    is_destructive: true,
  ) {
    shelf.remove(entry.number - 1, taps)
  }
}

action change(asked: Changing, next: Line?) {
  skip if running

  index = asked.entry.number - 1
  if correction.redirect_loses_track(asked.taps, index, next) {
    detail = "{asked.entry.summary()}. {loses_track}"
    if not await dialog.confirm("Change this tap?", detail: detail, accept: "Change") { return }
  }

  shelf.redirect(index, next, asked.taps)
}

pub view TapLog() {
  var changing: Changing? = none
  live is_editable = shelf.open_id != shelf.sample_id
  live columns = [
    data_table.column("time", "Time"),
    data_table.column("line", "Line", filter: true),
    data_table.column("what", "What happened", cell_class: "wrap"),
    data_table.actions_column("Change or remove", width: 88),
  ].filter(column => @is_editable or not column.is_actions)
  live table = data_table.table(entries_of(shelf.current), entry => "{entry.number}", @columns)

  <section class="stack tap-log">
    <hgroup>
      <h2>"Every tap"</h2>
      <p>
        if not shelf.is_running { "This tally has ended. " }
        "These taps are all that's recorded, and the findings are worked out from them."
      </p>
    </hgroup>
    <DataTable table={@table} label="Taps" empty="Nothing has been tapped yet." cards={false}>
      view cell(entry, field) {
        if field == "actions" {
          if entry.has_left {
            <button
              class="ghost icon small"
              aria-label="Change tap {entry.number}"
              on.click={@changing = Changing { entry, taps: shelf.current.taps }}
            >
              <Icon name={icons.pencil}/>
            </button>
          }
          <button
            class="ghost icon small"
            aria-label="Remove tap {entry.number}"
            on.click={ask_to_remove(entry)}
          >
            <Icon name={icons.trash_2}/>
          </button>
        } else {
          {@table.cell_text(entry, field)}
        }
      }
    </DataTable>
  </section>
  if @changing is some(asked) and asked.taps[asked.entry.number - 1].act is :leave(_, next) {
    <SentTo
      summary={asked.entry.summary()}
      current={next}
      on.close={@changing = none}
      on.pick={
        change(asked, value)
        @changing = none
      }
    />
  }
}
