// Every tap of the open study, in which a mistake can be found, and removed or changed.
import fields
import icons { Icon }
import extra/data_table { DataTable }
import widgets/dialog
import ../rules/correction { Correction, loses_track }
import ../rules/study { Study }
import ../rules/tap { Tap }
import ../shelf
import ../wording
import ./sent_to { SentTo }

data Entry { number: Int, time: Text, line: Text, what: Text, has_left: Bool }
Entry is fields.Fields

fn Entry.summary(self) -> Text { "{@time}, {@line}: {@what}" }

// A row that's being corrected. The taps are those that the observer saw as they began, which
// another tab may since have changed.
data Picked { entry: Entry, taps: List<Tap> }

// The newest comes first.
fn entries_of(kept: Study) -> List<Entry> {
  var entries = List<Entry>()
  for index, made in reverse kept.taps {
    time = wording.exact_clock(kept.start_of_day() + made.at)
    entries.push(Entry {
      number: index + 1,
      time,
      line: made.line.label,
      what: wording.act(made.act),
      has_left: made.act is :leave(_, _),
    })
  }

  entries
}

// A removal always needs a yes. A change needs one only if changing it back wouldn't undo it.
action correct(picked: Picked, correction: Correction) {
  skip if running

  (index, is_removal) = (picked.entry.number - 1, correction is :remove)
  var warnings = List<Text>()
  if is_removal {
    warnings.push("Everything after it will be worked out again.")
  }

  if loses_track(picked.taps, index, correction) {
    warnings.push(
      "Someone who was seen to give up would no longer be in line by then, so that walkout will become unidentified."
    )
  }

  if not warnings.is_empty() {
    verb = if is_removal { "Remove" } else { "Change" }
    is_sure = await dialog.confirm(
      "{verb} this tap?",
      detail: "{picked.entry.summary()}. {warnings.join(" ")}",
      accept: verb,
      is_destructive: is_removal,
    )

    if not is_sure { return }
  }

  shelf.correct(index, correction, picked.taps)
}

pub view TapLog() {
  var changing: Picked? = none
  live is_editable = shelf.open_id != shelf.sample_id
  live columns = [
    data_table.column("time", "Time"),
    data_table.column("line", "Line", filter: true),
    data_table.column("what", "What happened", cell_class: "wrap"),
    data_table.actions_column("Change or remove", width: 88),
  ].filter(column => @is_editable or not column.is_actions)
  live table = data_table.table(entries_of(shelf.current), entry => "{entry.number}", @columns)

  <section class="stack tap-log">
    <hgroup>
      <h2>"Every tap"</h2>
      <p>
        if not shelf.is_running { "This tally has ended. " }
        "These taps are all that's recorded, and the findings are worked out from them."
      </p>
    </hgroup>
    <DataTable table={@table} label="Taps" empty="Nothing has been tapped yet." cards={false}>
      view cell(entry, field) {
        if field == "actions" {
          if entry.has_left {
            <button
              class="ghost icon small"
              aria-label="Change tap {entry.number}"
              on.click={@changing = Picked { entry, taps: shelf.current.taps }}
            >
              <Icon name={icons.pencil}/>
            </button>
          }
          <button
            class="ghost icon small"
            aria-label="Remove tap {entry.number}"
            on.click={correct(Picked { entry, taps: shelf.current.taps }, :remove)}
          >
            <Icon name={icons.trash_2}/>
          </button>
        } else {
          {@table.cell_text(entry, field)}
        }
      }
    </DataTable>
  </section>
  if @changing is some(picked) and picked.taps[picked.entry.number - 1].act is :leave(_, next) {
    <SentTo
      summary={picked.entry.summary()}
      current={next}
      on.close={@changing = none}
      on.pick={
        correct(picked, :change(value))
        @changing = none
      }
    />
  }
}
