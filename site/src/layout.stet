// The frames that go around the screens.
import avatar { Avatar }
import icons { Icon }
import router
import widgets/dialog
import widgets/toasts
import widgets/tooltips
import ../../src/account
import ./sign_in { SignInAgain }

// Goes around every screen.
pub view Layout(children: view()) {
  <title>"Laptop Pickup Promises"</title>
  if Server.session_ended { <SignInAgain/> }

  // An invisible screen keeps its typing and its scroll position.
  <div class.signed-out={Server.session_ended}>children()</div>
  <dialog.ConfirmDialog/>
  <toasts.ToastList/>
  <tooltips.Tooltips/>

  // The last title wins, and the screen's may be private.
  if Server.session_ended { <title>"Sign in again"</title> }
}

// Goes around the screens for people who aren't inside yet.
pub view Doorway(children: view()) {
  <div class="doorway">
    <header>
      <Icon name={icons.laptop}/>
      <strong>"Laptop Pickup Promises"</strong>
      <p>"Give a family a date that the workshop can keep."</p>
    </header>
    <main class="stack">children()</main>
  </div>
}

// Goes around the screens that need an account.
pub view Shell(children: view()) in Layout {
  live me = await Server.account.me()

  task live { await Server.follow_changes() }

  // The forecast also changes when a shift or a day ends, with nothing having been saved.
  task keep_time {
    loop {
      await sleep(1m)
      Server.refresh()
    }
  }

  <div class="shell side">
    <header>
      <a class="brand" href="/"><Icon name={icons.laptop}/>"Pickup Promises"</a>
      <nav>
        if @me.duties.has(:look) {
          <NavLink href="/"><Icon name={icons.chart_column}/>"Overview"</NavLink>
          if @me.duties.has(:casework) {
            <NavLink href="/promises"><Icon name={icons.calendar_check}/>"Promises"</NavLink>
            <NavLink href="/waiting-list"><Icon name={icons.list_ordered}/>"Waiting list"</NavLink>
          }
          <NavLink href="/laptops"><Icon name={icons.wrench}/>"Laptops"</NavLink>
          <NavLink href="/shifts"><Icon name={icons.calendar_days}/>"Shifts"</NavLink>
        }
        if @me.duties.has(:coordinate) {
          <NavLink href="/people"><Icon name={icons.users}/>"People"</NavLink>
          <NavLink href="/settings"><Icon name={icons.settings}/>"Settings"</NavLink>
        }
      </nav>
      <div class="row me">
        <a href="/account" aria-label="Your account">
          <Avatar name={@me.name}/>
          <span class="wide-only">{@me.name} <small>{@me.role.name}</small></span>
        </a>
        <button
          class="ghost icon end"
          aria-label="Sign out"
          data-tip="Sign out"
          on.click={Server.sign_out("/")}
        >
          <Icon name={icons.log_out}/>
        </button>
      </div>
    </header>
    <main class="flow">children()</main>
  </div>
}

view NavLink(href: Href, children: view()) {
  live is_current = "/{router.segments().first() else ""}" == "{href}"

  <a href={href} aria-current={if @is_current { "page" }}>
    children()
  </a>
}

// An input and its label. If what's typed is refused, Stet puts the reason after the label, inside
// the div.
pub view Field(label: Str, ...input) {<div><label>{label} <input .../></label></div>}

// The end of a dialog's form.
pub view DialogButtons(accept: Str, on.cancel) {
  <footer>
    <button type="button" on.click={on.cancel()}>"Cancel"</button>
    <button class="primary">{accept}</button>
  </footer>
}

pub view BackLink(href: Href, children: view()) {
  <a class="back" href={href}><Icon name={icons.arrow_left}/>children()</a>
}
