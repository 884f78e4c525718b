import calls { Edit }
import tasks
import server/scenarios
import ./account { joined }
import ./game { deal_as_offered, gather }
import ./main { play }
import ./people { Placement }
import ./riddles { goat_riddle, rewrite_as }
import ./family

with scenarios

test "everyone has a turn before anyone has a second, and then they meet someone new" {
  play(() => {
    kin = gather()
    kin.deal_to(kin.write(), [kin.ann, kin.bo])
    kin.deal_to(kin.write(), [kin.al, kin.cy])
    kin.deal_to(kin.write(), [kin.ann, kin.cy])
    kin.deal_to(kin.write(), [kin.al, kin.bo])
  })
}

test "nobody is dealt a riddle that they know, even from a screen that's behind" {
  play(() => {
    kin = gather()
    number = kin.write()
    kin.mark(number, [kin.bo])
    expect kin.deal_to(number, [kin.ann, kin.bo]) fails e
      and e.message.starts_with("The team has changed since you looked.")
    kin.deal_to(number, [kin.ann, kin.cy])
    expect kin.mark(number, [kin.cy]) fails e
      and e.message == "They're already on this riddle's team."
  })
}

test "a riddle that can't have a team says why" {
  play(() => {
    kin = gather()
    (pair, trio) = (kin.write(), kin.write(["One", "Two", "Three"]))
    for number in [pair, trio] { kin.leave_without_team(number) }
    expect kin.deal_to(pair, [kin.ann, kin.al]) fails e and e.message.contains("from one branch")
    expect kin.deal_to(trio, []) fails e
      and e.message == "This riddle has 3 clues, but only 2 of the family can be dealt it."
  })
}

test "nobody is dealt in who is invited, waiting, removed or sitting out, or has organized" {
  play(() => {
    kin = gather()
    organizer = kin.organizer
    north = organizer.send(Server.family.branches())[0].id
    organizer.send(Server.people.invite("ivy", "ivy@example.com", north))
    _ = joined("walt")
    organizer.send(Server.people.set_removed(kin.bo.id, true))
    organizer.send(Server.people.set_role(kin.cy.id, :organizer))
    organizer.send(Server.people.set_role(kin.cy.id, :relative))
    resting = Placement { branch_id: north, is_sitting_out: true }
    _ = organizer.send(
      Server.people.place(kin.al.id, Edit.of(Placement { branch_id: north }, resting))
    )
    expect kin.deal_to(kin.write(), []) fails e and e.message.contains("only 1 of the family")
  })
}

test "a riddle that's being played keeps its clues, isn't deleted, and its team can't organize" {
  play(() => {
    kin = gather()
    number = kin.deal_first()
    expect rewrite_as(kin.organizer, number, it => { it.clues = it.clues.reversed() }) fails e
      and e.message == "The clues can't change while a team holds them."
    expect kin.organizer.send(Server.riddles.delete(number, Seen.of(goat_riddle()))) fails e
      and e.message == "A riddle that has been dealt can't be deleted."
    expect kin.organizer.send(Server.people.set_role(kin.ann.id, :organizer)) fails e
      and e.message.starts_with("They hold a clue")
    rewrite_as(kin.organizer, number, it => { it.story = "The gate was open." })
  })
}

test "of several deals at once, which all showed the same team, only one goes through" {
  play(() => {
    simulate(only: [], () => {
      kin = gather()
      (first, second) = (kin.write(), kin.write())
      plans =
        [first, first, second].map(number => Plan { number, member_ids: [kin.ann.id, kin.bo.id] })
      replies =
        tasks.map_index(3, i => kin.organizer.post_call(Server.dealing.deal(Seen.of(plans[i]))))
      expect replies.count(reply => reply.status() < 300) == 1
      kin.deal_to(kin.write(), [kin.al, kin.cy])
    })
  })
}

test "if someone is made an organizer just as they're dealt in, only one of those happens" {
  play(() => {
    simulate(only: [], () => {
      kin = gather()
      plan = Plan { number: kin.write(), member_ids: [kin.ann.id, kin.bo.id] }
      replies = tasks.map_index(2, i => {
        if i == 0 {
          return kin.organizer.post_call(Server.dealing.deal(Seen.of(plan)))
        }

        kin.organizer.post_call(Server.people.set_role(kin.bo.id, :organizer))
      })

      expect replies.count(reply => reply.status() < 300) == 1
      expect replies.all(reply => reply.status() < 500)
    })
  })
}

test "after a hundred riddles, everyone has been on as many teams, always across branches" {
  play(() => {
    kin = gather()
    var pairs = Set<List<Text>>()
    for _ in 0..100 {
      proposal = deal_as_offered(kin.organizer, kin.write())
      pairs.add(proposal.picks.map(pick => pick.tag.name).sorted())
    }

    expect kin.organizer.send(Server.family.everyone()).map(member => member.team_count)
      == [0, 50, 50, 50, 50]
    expect pairs.has(["ann", "bo"]) and pairs.has(["ann", "cy"]) and not pairs.has(["al", "ann"])
  })
}
