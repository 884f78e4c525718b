// Where an organizer gives a riddle the day that it's dealt on.
import calls
import editing { Draft }
import locale
import time { Date }
import ../../src/schedule
import ./layout { Field }

// `zone` is the family's, if they have one.
pub view DayCard(number: Int, day: Date?, is_held: Bool, zone: Text?) {
  <div class="card stack day">
    <h2>"Let the countdown deal it"</h2>
    if zone is some(name) {
      <p role="status" class.alert={is_held} class.warning={is_held}>{about_day(day, is_held)}</p>
      <DayForm number={number} day={day} zone={name.replace("_", " ")}/>
    } else {
      <p>
        "To give it a day, first save the family's time zone, in "
        <a href="/">"the birthday's form"</a> "."
      </p>
    }
  </div>
}

fn about_day(day: Date?, is_held: Bool) -> Text {
  shown = locale.date(day else return "It has no day yet.", :full)
  if is_held {
    return "It was due on {shown}, and is held. It's tried again at 9:00 each day."
  }

  "It's due at 9:00 on {shown}."
}

view DayForm(number: Int, day: Date?, zone: Text) {
  var draft = Draft.of(day)
  live decision = calls.deciding_on(day)

  <form edits={edit @draft} key={number} on.submit={await Server.schedule.set_day(number, form)}>
    <Field
      label="Its day"
      hint="The time zone is {zone}."
      type="date"
      value={edit @draft}
      required
    />
    <footer>
      if day is not none {
        <button type="button" on.click={await Server.schedule.clear_day(number, @decision.seen)}>
          "Clear the day"
        </button>
      }
      <button>"Save the day"</button>
    </footer>
  </form>
}
