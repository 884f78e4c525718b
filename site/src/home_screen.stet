// The first screen: the countdown, a relative's own riddles, and what the rest are up to.
import icons { Icon }
import locale
import ../../src/account
import ../../src/board { OwnRiddle, Team }
import ../../src/book { Chapter }
import ../../src/party
import ./book_screens { ChapterCard }
import ./candles { Candles }
import ./checklist { Checklist }
import ./countdown { Countdown }
import ./layout { Shell }
import ./needs_you { NeedsYou }
import ./party_form { PartyDialog }
import ./tags { Faces }

view HomeScreen() at "/" in Shell {
  live me = await Server.account.me()
  live details = await Server.party.details()
  live game = await Server.board.today()
  live chapters = await Server.book.contents()
  var is_setting_party = false

  <Countdown party={@details}>
    <Candles candles={@game.candles}/>
    if @game.next_day is some(day) {
      <p class="next-day">"The next riddle is due on {locale.date(day, :full)}."</p>
    }
    if @me.is_organizer {
      <button class="small" on.click={@is_setting_party = true}>
        <Icon name={icons.calendar_heart}/>
        if @details is none { "Set the birthday" } else { "Change the birthday" }
      </button>
    }
  </Countdown>
  if @is_setting_party {
    <PartyDialog saved={@details} on.close={@is_setting_party = false}/>
  }

  if @me.is_organizer {
    <NeedsYou/>
    <Checklist has_party={@details is not none} candles={@game.candles}/>
  } else if @game.own.is_empty() {
    <p class="empty">
      if @me.can_be_dealt {
        "You have no envelope just now. Those who have been on the fewest teams are dealt in first."
      } else {
        "You're reading along. If you'd like to be dealt riddles, tell an organizer."
      }
    </p>
  }
  for own in @game.own key own.team.number { <OwnRiddleCard own={own}/> }

  <div class="columns top">
    if not @chapters.is_empty() { <LatestStories chapters={@chapters}/> }
    if not @game.other_teams.is_empty() {
      <TeamsAtWork teams={@game.other_teams} is_organizer={@me.is_organizer}/>
    }
  </div>
}

view OwnRiddleCard(own: OwnRiddle) {
  live teammates = own.team.members.filter(member => not member.is_me)

  <div class="card own-riddle" class.sealed={not own.is_opened}>
    <Icon name={if own.is_opened { icons.mail_open } else { icons.mail }}/>
    <div>
      <p class="eyebrow">
        if own.is_opened { "Your team is working on" } else { "An envelope for you" }
      </p>
      <p class="question">{own.question}</p>
      <p class="muted">"With {locale.list(@teammates.map(member => member.name))}"</p>
    </div>
    <a class="button" class.primary={not own.is_opened} href="/riddles/{own.team.number}">
      "Go to riddle {own.team.number}"
    </a>
  </div>
}

view LatestStories(chapters: List<Chapter>) {
  live newest_first = chapters.sorted_by(chapter => chapter.solved_at).reversed()

  <section class="stack">
    <h2>"New in the book"</h2>
    for chapter in @newest_first[..min(3, chapters.size)] { <ChapterCard chapter={chapter}/> }
  </section>
}

view TeamsAtWork(teams: List<Team>, is_organizer: Bool) {
  <section>
    <h2>"Teams at work"</h2>
    <ul class="list at-work">
      for team in teams {
        <li>
          <div>
            if is_organizer {
              <a href="/desk/{team.number}">"Riddle {team.number}"</a>
            } else {
              "Riddle {team.number}"
            }
            <small>{locale.list(team.members.map(member => member.name))}</small>
          </div>
          <Faces tags={team.members}/>
        </li>
      }
    </ul>
  </section>
}
