// What the screens share.
import avatar { Avatar }
import drafts
import icons { Icon }
import router
import widgets/dialog
import widgets/menus
import widgets/toasts
import widgets/tooltips
import ../../src/account
import ./sign_in { SignInAgain }
import ./signing_out { sign_out }

// Goes around every screen, including those that need no account.
pub view Layout(children: view()) {
  <title>"How Far We Had to Bend"</title>
  if Server.session_ended { <SignInAgain/> }

  // An invisible screen keeps its typing and its scroll position.
  <div class.signed-out={Server.session_ended}>children()</div>
  <dialog.ConfirmDialog/>
  <toasts.ToastList/>
  <tooltips.Tooltips/>

  // The last title wins, and the screen's may be private.
  if Server.session_ended { <title>"Sign in again"</title> }
}

// Goes around the screens that come before signing in.
pub view Doorway(children: view()) in Layout {
  <main class="flow narrow">children()</main>
}

// Goes around the screens that need an account.
pub view Shell(children: view()) in Layout {
  live me = await Server.account.me()
  live section = router.segments().first() else ""

  // Shows what the rest of the team has done meanwhile.
  task live { await Server.follow_changes() }

  <div class="shell">
    <header>
      <a class="brand" href="/"><Icon name={icons.scale}/>"How Far We Had to Bend"</a>
      <nav>
        <a href="/" aria-current={if @section is "" | "clauses" { "page" }}>
          <Icon name={icons.funnel}/>"Funnels"
        </a>
        <a href="/deals" aria-current={if @section is "deals" | "report" { "page" }}>
          <Icon name={icons.handshake}/>"Deals"
        </a>
        if @me.is_head {
          <a href="/playbook" aria-current={if @section == "playbook" { "page" }}>
            <Icon name={icons.book_open}/>"Playbook"
          </a>
          <a href="/people" aria-current={if @section == "people" { "page" }}>
            <Icon name={icons.users}/>"Team"
          </a>
        }
      </nav>
      <AccountMenu name={@me.name}/>
    </header>
    <main class="flow">
      children()
      <drafts.UnsavedDrafts/>
    </main>
  </div>
}

// Spares a lawyer a screen of buttons that the server would refuse.
pub view HeadOnly(children: view()) in Shell {
  live me = await Server.account.me()

  if @me.is_head { children() } else { <p class="empty">"Only the head can edit the playbook."</p> }
}

view AccountMenu(name: Str) {
  <div class="row">
    <menus.Menu class="ghost" aria-label="Account">
      view label() {
        <Avatar name={name}/>
        <span class="wide-only own-name">{name}</span>
      }
      <menus.MenuLink href="/account">"Your account"</menus.MenuLink>
      <menus.MenuItem on.click={sign_out()}>"Sign out"</menus.MenuItem>
    </menus.Menu>
  </div>
}

// An input and its label. If what's typed is refused, Stet puts the reason after the label, inside
// the div.
pub view Field(label: Str, ...input) {<div><label>{label} <input .../></label></div>}

// Cancel resets the form, which erases any draft that it has kept.
pub view FormButtons(save: Str, on.cancel) {
  <footer>
    <button
      type="button"
      on.click={
        form.reset()
        on.cancel()
      }
    >
      "Cancel"
    </button>
    <button class="primary">{save}</button>
  </footer>
}

pub view BackLink(label: Str, ...a) {
  <a class="back quiet" ...><Icon name={icons.arrow_left}/>{label}</a>
}

pub view ReportLink() {
  <a class="button primary" href="/report"><Icon name={icons.plus}/>"Report a deal"</a>
}
