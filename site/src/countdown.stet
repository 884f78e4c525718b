// The banner that counts the days to the birthday.
import locale
import time
import ../../src/party { Party }

// The reader's own date, since the family may be spread over several time zones.
var today = local_today()

task follow_the_date {
  loop {
    await sleep(1m)
    @today = local_today()
  }
}

fn local_today() -> time.Date {
  now = Clock.now()
  locale.local_date(now) else time.date(now)
}

// `children` goes under the date.
pub view Countdown(party: Party?, children: view()) {
  <div class="banner">
    if party is some(Party { honoree, birthday, zone: _ }) {
      <h1>{headline(honoree, time.days_between(@today, birthday))}</h1>
      <p>{locale.date(birthday, :full)}</p>
    } else {
      <h1>"A hundredth birthday is coming"</h1>
    }
    children()
  </div>
}

fn headline(honoree: Str, days_left: Int) -> Text {
  match days_left {
    0 => "{honoree} is 100 today!"
    1 => "{honoree} turns 100 tomorrow"
    -1 => "{honoree} turned 100 yesterday"
    _ if days_left > 0 => "{days_left.with_commas()} days until {honoree} turns 100"
    else => "{honoree} turned 100, {(-days_left).with_commas()} days ago"
  }
}
