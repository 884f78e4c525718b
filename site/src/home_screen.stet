// The first screen, with the countdown.
import icons { Icon }
import ./countdown { Countdown }
import ./layout { Shell }
import ./party_form { PartyDialog }
import ../../src/account
import ../../src/party

view HomeScreen() at "/" in Shell {
  live me = await Server.account.me()
  live details = await Server.party.details()
  var is_setting_party = false

  <Countdown party={@details}>
    if @me.is_organizer {
      <button class="small" on.click={@is_setting_party = true}>
        <Icon name={icons.calendar_heart}/>
        if @details is none { "Set the birthday" } else { "Change the birthday" }
      </button>
    }
  </Countdown>
  if @is_setting_party {
    <PartyDialog saved={@details} on.close={@is_setting_party = false}/>
  }
}
