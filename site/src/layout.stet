// What the screens share.
import avatar { Avatar }
import icons { Icon }
import router
import widgets/dialog
import widgets/menus
import widgets/toasts
import ../../src/account { Me }
import ./sign_in { SignInAgain }
import ./words

// Goes around every screen, including the sign-in form.
pub view Layout(children: view()) {
  <title>"Daybook"</title>
  if Server.session_ended { <SignInAgain/> }

  // An invisible screen keeps its typing and its scroll position.
  <div class.signed-out={Server.session_ended}>
    children()
    <dialog.ConfirmDialog/>
    <toasts.ToastList/>
  </div>

  // The last title wins, and the screen's may be private.
  if Server.session_ended { <title>"Sign in again"</title> }
}

// Goes around the screens that need an account.
pub view Shell(children: view()) in Layout {
  live me = await Server.account.me()

  // Shows what other people have done meanwhile.
  task live { await Server.follow_changes() }

  <div class="shell">
    <header>
      <a class="brand" href="/"><Icon name={icons.aperture}/>"Daybook"</a>
      <nav>
        if @me.role is :photographer {
          <NavLink screen="calendar"><Icon name={icons.calendar_days}/>"Dates"</NavLink>
          <NavLink screen="terms"><Icon name={icons.handshake}/>"Terms"</NavLink>
          <NavLink screen="statement"><Icon name={icons.receipt_text}/>"Statement"</NavLink>
        }
        if @me.role is :editor {
          <NavLink screen="board"><Icon name={icons.camera}/>"Find"</NavLink>
          <NavLink screen="bookings"><Icon name={icons.calendar_check}/>"Bookings"</NavLink>
          <NavLink screen="charges"><Icon name={icons.receipt_text}/>"Charges"</NavLink>
        }
        if @me.role is :manager {
          <NavLink screen="ledger"><Icon name={icons.scale}/>"Ledger"</NavLink>
          <NavLink screen="people"><Icon name={icons.users}/>"People"</NavLink>
          <NavLink screen="newsroom"><Icon name={icons.newspaper}/>"Newsroom"</NavLink>
        }
      </nav>
      <div class="row"><AccountMenu me={@me}/></div>
    </header>
    children()
  </div>
}

view NavLink(screen: Str, children: view()) {
  <a href="/{screen}" aria-current={if router.segments().first() == screen { "page" }}>
    children()
  </a>
}

view AccountMenu(me: Me) {
  <menus.Menu class="ghost" aria-label="Account menu">
    view label() {
      <Avatar name={me.name}/>
      <span class="account wide-only">
        {me.name} <small>{me.desk else words.role(me.role)}</small>
      </span>
    }
    <menus.MenuLink href="/account">"Your account"</menus.MenuLink>
    <menus.MenuItem on.click={Server.sign_out("/")}>"Sign out"</menus.MenuItem>
  </menus.Menu>
}

// A screen's title. Its children are the buttons beside that.
pub view Heading(title: Str, lead: Str, children: view()) {
  <title>"{title} · Daybook"</title>
  <header>
    <hgroup><h1>{title}</h1><p>{lead}</p></hgroup>
    children()
  </header>
}

// An input and its label. If what's typed is refused, Stet puts the reason after the label, inside
// the div.
pub view Field(label: Str, ...input) {<div><label>{label} <input .../></label></div>}

pub view PersonLabel(name: Str, detail: Str) {
  <div class="person">
    <Avatar name={name}/>
    <div><strong>{name}</strong> <small>{detail}</small></div>
  </div>
}
