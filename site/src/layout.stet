// What the screens share.
import avatar { Avatar }
import icons { Icon }
import router
import widgets/dialog
import widgets/tooltips
import ../../src/account
import ../../src/changes
import ../../src/roles { Role }
import ./sign_in { SignInAgain }

// Goes around every screen, including those for signing in.
pub view Layout(children: view()) {
  <title>"Quiet Hours"</title>
  if Server.session_ended { <SignInAgain/> }

  // An invisible screen keeps its typing and its scroll position.
  <div class.signed-out={Server.session_ended}>children()</div>

  // The last title wins, and the screen's may be private.
  if Server.session_ended { <title>"Sign in again"</title> }
}

// Goes around the screens that need an account.
pub view Shell(children: view()) in Layout {
  live me = await Server.account.me()
  live open = await Server.changes.open()
  live flagged = @open.count(change => not change.clashes.is_empty())

  task live { await Server.follow_changes() }

  <div class="shell">
    <header>
      <Brand/>
      <nav>
        <NavLink to="/"><Icon name={icons.calendar_days}/>"Calendar"</NavLink>
        <NavLink to="/changes">
          <Icon name={icons.wrench}/>"Changes"
          if @flagged > 0 {
            <span class="flag-count">"{@flagged}"<span class="sr-only">" flagged"</span></span>
          }
        </NavLink>
        <NavLink to="/runs"><Icon name={icons.package}/>"Runs"</NavLink>
        <NavLink to="/systems"><Icon name={icons.network}/>"Systems"</NavLink>
        <NavLink to="/history"><Icon name={icons.scroll_text}/>"History"</NavLink>
        if @me.duties.has(:manage) {
          <NavLink to="/people"><Icon name={icons.users}/>"People"</NavLink>
        }
      </nav>
      <div class="row">
        <a class="me" href="/account" aria-label="Your account">
          <Avatar name={@me.name}/>
          <span class="wide-only">{@me.name}<small>{role_title(@me.role)}</small></span>
        </a>
        <button class="ghost icon" aria-label="Sign out" on.click={Server.sign_out("/")}>
          <Icon name={icons.log_out}/>
        </button>
      </div>
    </header>
    <main class="flow">children()</main>
  </div>
  <dialog.ConfirmDialog/>
  <tooltips.Tooltips/>
}

view NavLink(to: Href, children: view()) {
  live is_current = "/{router.segments().first() else ""}" == "{to}"

  <a href={to} aria-current={if @is_current { "page" }}>
    children()
  </a>
}

// Goes around the screens that a visitor sees.
pub view Porch(children: view()) in Layout {
  <main class="flow narrow"><Brand/>children()</main>
}

pub view Brand() {
  <a class="brand" href="/"><Icon name={icons.citrus}/>"Quiet Hours"</a>
}

pub table role_title(role: Role) -> Str {
  :viewer     => "Viewer"
  :developer  => "Developer"
  :supervisor => "Line supervisor"
  :manager    => "Manager"
}

// An input and its label. If what's typed is refused, Stet puts the reason after the label, inside
// the div.
pub view Field(label: Str, ...input) {<div><label>{label} <input .../></label></div>}
