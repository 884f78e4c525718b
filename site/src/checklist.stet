// What an organizer has to do next.
import icons { Icon }
import ../../src/board { Candle }
import ../../src/people

pub view Checklist(has_party: Bool, candles: List<Candle>) {
  live loaded = Server.people.list()

  everyone = @loaded else return
  waiting_count = everyone.count(person => person.standing == :waiting)

  if waiting_count > 0 {
    <p class="alert primary">
      <a href="/people">
        "{waiting_count.with_noun("person is", "people are")} waiting to be let in"
      </a>
    </p>
  }

  if candles.all(candle => candle.stage == :draft) {
    branch_ids = everyone.filter_map(person => person.placement.branch_id)
    <div class="card stack">
      <h2>"Getting started"</h2>
      <ol class="checklist">
        <Step is_done={has_party}>"Set the birthday, above"</Step>
        <Step is_done={everyone.any(person => person.is_me and person.name != "Organizer")}>
          <a href="/account">"Give your own name"</a>
        </Step>
        <Step is_done={Set.of(branch_ids).size >= 2}>
          <a href="/people">"Invite relatives from at least two branches"</a>
        </Step>
        <Step is_done={not candles.is_empty()}>
          <a href="/write">"Write a riddle from one of her stories"</a>
        </Step>
        <Step is_done={false}><a href="/desk">"Deal it"</a></Step>
      </ol>
    </div>
  }
}

view Step(is_done: Bool, children: view()) {
  <li class.done={is_done}>
    <Icon name={if is_done { icons.circle_check } else { icons.circle }}/>
    if is_done { <span class="sr-only">"Done: "</span> }
    children()
  </li>
}
