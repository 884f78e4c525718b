// The organizers' list of people. For anyone else the query is refused.
import ../../src/people { Person }
import ./layout { Field, Shell }

view PeopleScreen() at "/people" in Shell {
  live everyone = await Server.people.list()

  <title>"People"</title>
  <h1>"People"</h1>
  <ul class="list">
    for person in @everyone {
      <li>
        <div>{person.name} <small>"{person.email}, {person.standing.name}"</small></div>
        if person.standing == :waiting {
          <button on.click={await Server.people.let_in(person.id, none)}>
            "Let {person.name} in"
          </button>
        }
      </li>
    }
  </ul>
  <form
    class="card"
    on.submit={
      await Server.people.invite(form)
      form.reset()
    }
  >
    <Field label="Their name" name="name" required autocomplete="off"/>
    <Field label="Their email" name="email" type="email" required autocomplete="off"/>
    <input type="hidden" name="branch_id"/>
    <button class="primary">"Invite"</button>
  </form>
}
