// Where an organizer spreads the riddles over the countdown.
import calls
import fields
import locale
import time { Date }
import extra/data_table
import widgets/dialog
import widgets/toasts
import ../../src/desk { Entry }
import ../../src/spreading { Span, Spread }
import ./layout { Field }

pub view SpreadDialog(suggested: Span, entries: List<Entry>, on.close) {
  var first: Date? = suggested.first
  var last: Date? = suggested.last

  <dialog.Dialog class="spread" aria-label="Spread over the countdown" on.close={on.close()}>
    <div class="spread-parts">
      <hgroup>
        <h2>"Spread over the countdown"</h2>
        <p>"Each riddle that isn't dealt and has no day gets one, in order of number."</p>
      </hgroup>
      <div class="columns">
        <Field label="First day" type="date" value={edit @first}/>
        <Field label="Last day" type="date" value={edit @last}/>
      </div>
      if (@first, @last) is (some(from), some(to)) {
        <Result
          key={(from, to)}
          span={Span { first: from, last: to }}
          entries={entries}
          on.save={on.close()}
        />
      }
      <button on.click={on.close()}>"Cancel"</button>
    </div>
  </dialog.Dialog>
}

view Result(span: Span, entries: List<Entry>, on.save) {
  live preview = Server.spreading.preview(span)

  match @preview {
    some(:ready(spread)) => <ProposedDays spread={spread} entries={entries} on.save={on.save()}/>
    some(:refused(reason)) => <p class="alert warning" role="status">{reason}</p>
    none => {}
  }
}

data SlotRow { title: Text, number: Int, day: Date }

SlotRow is fields.Fields

view ProposedDays(spread: Spread, entries: List<Entry>, on.save) {
  live decision = calls.deciding_on(spread)
  live titles = Map.of(entries, entry => (entry.number, entry.title))
  live rows = spread.slots.map(slot => SlotRow {
    title: @titles.get(slot.number) else "",
    number: slot.number,
    day: slot.day,
  })

  live columns = [
    data_table.column("title", "Story", sortable: false, cell_class: "wrap"),
    data_table.column("number", "Riddle", sortable: false, width: 90),
    data_table.column("day", "Day", sortable: false, width: 170),
  ]
  live table = data_table.table(@rows, row => "{row.number}", @columns, is_paged: false)

  <data_table.Table table={@table} label="The days that they would get" style.max-height="40vh">
    view cell(row, field) {
      if field == "day" { "{locale.date(row.day)}" } else { "{@table.cell_text(row, field)}" }
    }
  </data_table.Table>
  <button
    class="primary"
    on.click={
      await Server.spreading.save(@decision.seen)
      toasts.show("The countdown will deal them.", kind: :success)
      await on.save()
    }
  >
    "Save these days"
  </button>
}
