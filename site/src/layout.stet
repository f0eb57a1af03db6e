// What the screens share.
import avatar { Avatar }
import icons { Icon }
import router
import widgets/dialog
import widgets/toasts
import widgets/tooltips
import ../../share/status { Status }
import ../../src/account
import ./sign_in { SignInAgain }

// Goes around every screen.
pub view Layout(children: view()) {
  <title>"Liga Jerseys"</title>
  if Server.session_ended { <SignInAgain/> }

  // An invisible screen keeps its typing and its scroll position.
  <div class.signed-out={Server.session_ended}>
    children()
    <dialog.ConfirmDialog/>
    <toasts.ToastList/>
    <tooltips.Tooltips/>
  </div>

  // The last title wins, and the screen's may be private.
  if Server.session_ended { <title>"Sign in again"</title> }
}

// Goes around the screens that a visitor may open.
pub view PlainPage(children: view()) in Layout { <main class="flow narrow">children()</main> }

// Goes around the screens that need an account.
pub view Shell(children: view()) in Layout {
  live name = await Server.account.my_name()
  live is_organizer = await Server.account.is_organizer()

  // A teammate's order can change anyone's number, so every screen follows the server.
  task live { await Server.follow_changes() }

  <div class="shell">
    <header>
      <a class="brand" href="/" aria-label="Liga Jerseys">
        <Ball/><span class="wide-only">"Liga Jerseys"</span>
      </a>
      <nav>
        <NavLink href="/"><Icon name={icons.shirt}/>"My jersey"</NavLink>
        <NavLink href="/teams"><Icon name={icons.users}/>"Teams"</NavLink>
        if @is_organizer {
          <NavLink href="/players"><Icon name={icons.clipboard_list}/>"Players"</NavLink>
          <NavLink href="/payments"><Icon name={icons.wallet}/>"Payments"</NavLink>
          <NavLink href="/printing"><Icon name={icons.printer}/>"Printing"</NavLink>
          <NavLink href="/setup"><Icon name={icons.settings}/>"Setup"</NavLink>
        }
      </nav>
      <div class="row screen-only">
        <a class="account-link" href="/account" aria-label="Your account">
          <Avatar name={@name}/>
          <span>{@name}</span>
        </a>
        // This waits for unfinished saves itself, and holds even if the tab is closed meanwhile.
        <button class="ghost small" on.click={Server.sign_out("/")}>"Sign out"</button>
      </div>
    </header>
    <main class="flow">children()</main>
  </div>
}

view NavLink(href: Href, children: view()) {
  live is_current = "/{router.segments().first() else ""}" == "{href}"

  <a href={href} aria-current={if @is_current { "page" }}>
    children()
  </a>
}

pub view StatusBadge(status: Status) { <span class="badge {status.tone}">{status.label}</span> }

pub view Ball() { <img src="/ball.svg" alt="" width="28" height="28"/> }

// An input and its label. If what's typed is refused, Stet puts the reason after the label, inside
// the div.
pub view Field(label: Str, hint: Str = "", ...input) {
  <div>
    <label>{label} <input .../></label>
    if not hint.is_empty() { <small class="muted">{hint}</small> }
  </div>
}
