import tasks
import server/scenarios { kill, start, wait }
import ./book
import ./game { gather }
import ./main { play }
import ./riddles { rewrite_as }

with scenarios

test "each member gets their own clue when they open their envelope, and nobody else gets in" {
  play(() => {
    kin = gather()
    number = kin.deal_first()
    expect kin.ann.room(number).question == "Who came uninvited?"
    kin.ann.open(number)
    expect kin.ann.room(number).clue == "It had a beard." and kin.bo.room(number).clue is none
    expect kin.bo.answer(number, "goat") fails e and e.message == "Open your envelope first."
    kin.bo.open(number)
    expect kin.bo.room(number).clue == "It ate the veil."

    expect kin.cy.room(number) fails e and e.message == "You aren't on this riddle's team."
    expect kin.cy.open(number) fails e and e.kind is :forbidden
    expect kin.cy.answer(number, "goat") fails e and e.kind is :forbidden
    expect kin.organizer.send(Server.playing.answer(number, "goat")) fails e
      and e.kind is :forbidden
  })
}

test "each member has three tries a day, and repeating the team's answer costs none" {
  play(() => {
    kin = gather()
    number = kin.deal_first()
    for member in [kin.ann, kin.bo] { member.open(number) }
    expect kin.ann.answer(number, "cat") == :wrong
    wait(5h)
    expect kin.bo.answer(number, "The cat") == :repeated and kin.bo.room(number).tries_left == 3
    for guess in ["dog", "pig"] { expect kin.ann.answer(number, guess) == :wrong }
    expect kin.ann.answer(number, "goat") fails e and e.message.ends_with("within 19 hours.")

    expect kin.bo.room(number).wrong_answers.map(tried => tried.text) == ["pig", "dog", "cat"]

    wait(19h)
    expect kin.ann.room(number).tries_left == 1
    expect kin.ann.answer(number, "pepito") == :right and kin.bo.room(number).is_solved
  })
}

test "a wrong answer that an organizer adds to the right ones solves the riddle once it's sent again" {
  play(() => {
    kin = gather()
    number = kin.deal_first()
    kin.ann.open(number)
    expect kin.ann.answer(number, "billy goat") == :wrong
    rewrite_as(kin.organizer, number, it => it.other_answers.push("Billy goat"))
    expect not kin.ann.room(number).is_solved

    expect kin.ann.answer(number, "billy goat") == :right
    expect kin.cy.client.send(Server.book.story(number)).chapter.is_solved_by_team
  })
}

test "when two members answer rightly at once, the second is told that it's solved" {
  play(() => {
    simulate(only: [], () => {
      kin = gather()
      (number, team) = (kin.deal_first(), [kin.ann, kin.bo])
      for member in team { member.open(number) }
      replies =
        tasks.map_index(2, i => team[i].client.post_call(Server.playing.answer(number, "goat")))
      expect replies.count(reply => reply.status() == 200) == 1
      expect replies.count(reply => reply.contains("Your team has already solved this one.")) == 1
    })
  })
}

test "of four answers that one member sends at once, only three are tried" {
  play(() => {
    simulate(only: [], () => {
      kin = gather()
      (number, guesses) = (kin.deal_first(), ["cat", "dog", "pig", "hen"])
      kin.ann.open(number)
      replies =
        tasks.map_index(4, i => kin.ann.client.post_call(Server.playing.answer(number, guesses[i])))
      expect replies.count(reply => reply.status() == 200) == 3
      expect replies.count(reply => reply.contains("out of tries")) == 1
    })
  })
}

test "an answer counts once, even if the server crashes or its disk fails" {
  play(() => {
    kin = gather()
    number = kin.deal_first()
    kin.ann.open(number)
    same_call = kin.ann.client.with_header("idempotency-key", "first-try")
    _ = simulate(() => same_call.post_call(Server.playing.answer(number, "cat")))
    expect same_call.send(Server.playing.answer(number, "cat")) == :wrong

    kill()
    start([])
    expect kin.ann.room(number).tries_left == 2 and kin.ann.room(number).clue == "It had a beard."
  })
}
