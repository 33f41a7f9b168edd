// The frames around the screens.
import avatar { Avatar }
import icons { Icon }
import router
import widgets/dialog
import widgets/toasts
import ../../share/direction
import ../../src/account
import ./sign_in { SignInAgain }
import ./typed { Typed }

// Goes around every screen, including the sign-in form.
pub view Layout(children: view()) {
  <title>"Boxmates"</title>
  if Server.session_ended { <SignInAgain/> }

  // An invisible screen keeps its typing and its scroll position.
  <div class.signed-out={Server.session_ended}>children()</div>
  <dialog.ConfirmDialog/>
  <toasts.ToastList/>

  // The last title wins, and the screen's may be private.
  if Server.session_ended { <title>"Sign in again"</title> }
}

// Goes around the screens that need no account.
pub view Plain(children: view()) in Layout { <main class="flow narrow alone">children()</main> }

// Goes around the screens that need an account.
pub view Shell(children: view()) in Layout {
  live name = await Server.account.my_name()
  live is_host = await Server.account.is_host()
  live section = router.segments().first() else ""

  task live { await Server.follow_changes() }

  <div class="shell">
    <header>
      <a class="brand" href="/"><Icon name={icons.package_open}/>"Boxmates"</a>
      <nav>
        <a href="/" aria-current={if @section is "" | "listings" { "page" }}>
          <Icon name={icons.store}/>"Shop"
        </a>
        <a href="/claims" aria-current={if @section == "claims" { "page" }}>
          <Icon name={icons.heart}/>"My claims"
        </a>
        if @is_host {
          <a href="/studio" aria-current={if @section == "studio" { "page" }}>
            <Icon name={icons.radio}/>"Studio"
          </a>
          <a href="/orders" aria-current={if @section == "orders" { "page" }}>
            <Icon name={icons.truck}/>"Orders"
          </a>
          <a href="/people" aria-current={if @section == "people" { "page" }}>
            <Icon name={icons.users}/>"People"
          </a>
        }
      </nav>
      <a class="row me" href="/account" aria-label="Your account">
        <Avatar name={direction.plain(@name)}/><span class="wide-only"><Typed text={@name}/></span>
      </a>
    </header>
    children()
  </div>
}

// An input and its label. If what's typed is refused, Stet puts the reason after the label, inside
// the div.
pub view Field(label: Str, ...input) {<div><label>{label} <input .../></label></div>}
