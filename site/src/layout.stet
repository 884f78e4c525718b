// What the screens share.
import avatar { Avatar }
import icons { Icon }
import router
import widgets/dialog
import widgets/menus
import widgets/toasts
import ../../src/account
import ./sign_in { SignInAgain }

// Goes around every screen.
pub view Layout(children: view()) {
  <title>"A Hundred Family Memories"</title>
  if Server.session_ended { <SignInAgain/> }

  // An invisible screen keeps its typing and its scroll position.
  <div class.signed-out={Server.session_ended}>children()</div>
  <dialog.ConfirmDialog/>
  <toasts.ToastList class="toast-list"/>

  // The last title wins, and the screen's may be private.
  if Server.session_ended { <title>"Sign in again"</title> }
}

// Goes around the screens that a visitor can open.
pub view Doorway(children: view()) in Layout { <main class="flow narrow">children()</main> }

// Goes around the screens that are only for the family.
pub view Shell(children: view()) in Layout {
  live me = await Server.account.me()

  // Shows what the rest of the family has done meanwhile.
  task live { await Server.follow_changes() }

  <div class="shell">
    <header>
      <a class="brand" href="/"><Icon name={icons.cake}/>"A Hundred Memories"</a>
      <nav>
        <a href="/" aria-current={current("")}><Icon name={icons.flame}/>"Home"</a>
        <a href="/book" aria-current={current("book")}><Icon name={icons.book_open}/>"Book"</a>
        <a href="/family" aria-current={current("family")}><Icon name={icons.trees}/>"Family"</a>
        if @me.is_organizer {
          <a href="/desk" aria-current={current("desk")}><Icon name={icons.feather}/>"Riddles"</a>
          <a href="/people" aria-current={current("people")}>
            <Icon name={icons.user_cog}/>"People"
          </a>
        }
      </nav>
      <menus.Menu aria-label="Your account" class="ghost">
        view label() {
          <Avatar name={@me.profile.name}/>
          <span class="wide-only">{@me.profile.name}</span>
        }
        <menus.MenuLink href="/account">"Your details"</menus.MenuLink>
        <menus.MenuItem on.click={Server.sign_out("/")}>"Sign out"</menus.MenuItem>
      </menus.Menu>
    </header>
    <main class="flow">children()</main>
  </div>
}

fn current(section: Str) -> Literal? {
  if (router.segments().first() else "") == section { "page" } else { none }
}

// An input and its label. If what's typed is refused, Stet puts the reason after the label, inside
// the div.
pub view Field(label: Str, hint: Str = "", ...input) {
  <div>
    <label>
      {label} <input aria-label={label} aria-description={hint} .../> <Hint text={hint}/>
    </label>
  </div>
}

// The same, for text of several lines.
pub view LongField(label: Str, hint: Str = "", ...textarea) {
  <div>
    <label>
      {label} <textarea aria-label={label} aria-description={hint} ...></textarea> <Hint
        text={hint}
      />
    </label>
  </div>
}

view Hint(text: Str) {
  if not text.is_empty() { <small>{text}</small> }
}
