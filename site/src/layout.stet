// What goes around the screens.
import avatar { Avatar }
import icons { Icon }
import router
import widgets/dialog
import widgets/menus
import widgets/toasts
import widgets/tooltips
import ../../src/account
import ../../src/news
import ./sign_in { SignInAgain }

// Goes around every screen, including the sign-in form.
pub view Layout(children: view()) {
  <title>"Wanted, With a Reward"</title>
  if Server.session_ended { <SignInAgain/> }

  // An invisible screen keeps its typing and its scroll position.
  <div class.signed-out={Server.session_ended}>children()</div>

  // The last title wins, and the screen's may be private.
  if Server.session_ended { <title>"Sign in again"</title> }
}

// Pressing "News" opens it afresh, even if it's already showing.
pub var news_presses = 0

// Goes around the screens that need an account.
pub view Shell(children: view()) in Layout {
  live name = await Server.account.my_name()
  live is_staff = await Server.account.is_staff()
  live unread = await Server.news.unread_count()

  // Shows what other members do as they do it.
  task live { await Server.follow_changes() }

  <div class="shell">
    <header>
      <a class="brand" href="/"><Icon name={icons.footprints}/>"Wanted"</a>
      <nav>
        <NavLink section="" href="/"><Icon name={icons.pin}/>"Board"</NavLink>
        <NavLink section="rewards" href="/rewards"><Icon name={icons.coins}/>"Rewards"</NavLink>
        <NavLink section="finders" href="/finders"><Icon name={icons.trophy}/>"Finders"</NavLink>
        <NavLink section="news" href="/news" on.click={@news_presses += 1}>
          <span class="bell">
            <Icon name={icons.bell}/>
            if @unread > 0 { <span class="count">{@unread}</span> }
          </span>
          "News"
        </NavLink>
      </nav>
      <div class="row"><AccountMenu name={@name} is_staff={@is_staff}/></div>
    </header>
    children()
  </div>
  <dialog.ConfirmDialog/>
  <toasts.ToastList/>
  <tooltips.Tooltips/>
}

view NavLink(section: Str, children: view(), ...a) {
  live is_current = (router.segments().first() else "") == section

  <a aria-current={if @is_current { "page" }} ...>
    children()
  </a>
}

view AccountMenu(name: Str, is_staff: Bool) {
  <menus.Menu class="ghost account-menu" aria-label="Account menu">
    view label() {
      <Avatar name={name}/> <span class="wide-only">{name}</span>
    }
    <menus.MenuLink href="/account">"Your account"</menus.MenuLink>
    if is_staff { <menus.MenuLink href="/people">"People"</menus.MenuLink> }
    <menus.MenuItem on.click={Server.sign_out("/")}>"Sign out"</menus.MenuItem>
  </menus.Menu>
}

// An input and its label. If what's typed is refused, Stet puts the reason after the label, inside
// the div.
pub view Field(label: Str, ...input) {<div><label>{label} <input .../></label></div>}
