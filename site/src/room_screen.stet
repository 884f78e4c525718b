// A riddle, as a member of its team sees it.
import icons { Icon }
import router
import widgets/dialog
import widgets/toasts
import ../../src/playing { Verdict }
import ../../src/rooms { Room }
import ./layout { Field, Shell }
import ./team_list { Hints, TeammateRow, WrongAnswerRow }

view RoomScreen(number: Int) at "/riddles/{number}" in Shell {
  live room = await Server.rooms.room(number)

  <title>"Riddle {number}"</title>
  <div class="riddle-heading">
    <p class="eyebrow">"Riddle {number}"</p>
    <h1>{@room.question}</h1>
  </div>
  if @room.is_solved {
    <Solved number={number} is_by_team={@room.is_solved_by_team}/>
  } else {
    <div class="room">
      <div class="stack">
        <Envelope room={@room}/>
        <button class="small step-aside" on.click={step_aside(number, @room.clue is none)}>
          "I already know this story"
        </button>
        <Hints hints={@room.hints}/>
      </div>
      <div class="card stack whom-to-call">
        <hgroup>
          <h2>"Your team"</h2>
          <p>"Each of you holds a different clue. Call or write, say hello, and compare."</p>
        </hgroup>
        <ul class="list team">
          for teammate in @room.team key teammate.tag.id { <TeammateRow teammate={teammate}/> }
        </ul>
        <a href="/account">"Change how they can reach you"</a>
      </div>
      if @room.clue is not none { <AnswerForm room={@room}/> }
    </div>
  }
}

view Envelope(room: Room) {
  if room.clue is some(clue) {
    <div class="letter" role="status">
      <p class="eyebrow">"Your clue"</p>
      <p class="question">{clue}</p>
    </div>
  } else {
    <button class="plain envelope" on.click={await Server.playing.open_envelope(room.number)}>
      <span class="seal" aria-hidden="true">"100"</span>
      <span>"Open your envelope"</span>
    </button>
    <p class="muted">
      "If you can't play this one, leave it sealed and tell an organizer, who can pass it on. If you know the story, say so before you open it."
    </p>
  }
}

// An opened envelope can't be given up. So there's nothing to confirm, and the server says why.
action step_aside(number: Int, is_sealed: Bool) {
  skip if running

  detail = "You'll be marked as knowing the story, and your envelope goes to the next in line. It still counts as your turn."
  if is_sealed
      and not await dialog.confirm("Give up your envelope?", detail, accept: "Give it up") {
    return
  }

  name = await Server.playing.step_aside(number)
  router.replace("/")
  toasts.show(
    "Thank you for saying so. {name} has your envelope now.",
    kind: :success,
    duration: 10s,
  )
}

view AnswerForm(room: Room) {
  var verdict: Verdict? = none

  // allow(unchecked-edit): the field starts empty, and only its hint comes from the room.
  <form
    class="card"
    on.submit={
      @verdict = none
      @verdict = await Server.playing.answer(room.number, form)
      form.reset()
    }
  >
    <Field
      label="Your team's answer"
      hint={tries_hint(room.tries_left)}
      name="text"
      required
      autocomplete="off"
    />
    <div role="status">
      if @verdict == :wrong {
        <p class="alert warning">"That's not it. Have you heard everyone's clue?"</p>
      }
      if @verdict == :repeated { <p class="alert">"Your team has already tried that one."</p> }
    </div>
    <button class="primary">"Send answer"</button>
    if not room.wrong_answers.is_empty() {
      <div class="tried">
        <p class="eyebrow">"Already tried"</p>
        <ul class="list">
          for answer in room.wrong_answers { <WrongAnswerRow answer={answer}/> }
        </ul>
      </div>
    }
  </form>
}

fn tries_hint(tries_left: Int) -> Text {
  "You have {tries_left.with_noun("try", "tries")} left. Each one comes back after a day."
}

view Solved(number: Int, is_by_team: Bool) {
  <div class="banner" role="status">
    if is_by_team {
      <Icon name={icons.party_popper}/>
      <h2>"Your team solved it!"</h2>
    } else {
      <Icon name={icons.book_open}/>
      <h2>"The organizers have opened this story"</h2>
    }
    <p>"Another of her stories is open, for the whole family to read."</p>
    <a class="button gold" href="/book/{number}">"Read the story"</a>
  </div>
}
