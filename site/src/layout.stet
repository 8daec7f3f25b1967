// What the screens share.
import avatar { Avatar }
import icons { Icon }
import router
import widgets/dialog
import widgets/menus
import widgets/toasts
import ../../src/account { Me }
import ../../src/disputes
import ./move_dialog { MoveDialog }
import ./sign_in { SignInAgain }

// Goes around every screen.
pub view Layout(children: view()) {
  <title>"Corrections"</title>
  if Server.session_ended { <SignInAgain/> }

  // An invisible screen keeps its typing and its scroll position.
  <div class.signed-out={Server.session_ended}>children()</div>

  // The last title wins, and the screen's may be private.
  if Server.session_ended { <title>"Sign in again"</title> }
}

// Goes around the screens that need an account.
pub view Shell(children: view()) in Layout {
  live me = await Server.account.me()
  live waiting = await Server.disputes.waiting_count()

  // Shows what colleagues have logged or ruled meanwhile.
  task live { await Server.follow_changes() }

  <div class="shell">
    <header>
      <a class="brand" href="/"><Icon name={icons.refresh_cw}/>"Corrections"</a>
      <nav>
        <NavLink to="/" section=""><Icon name={icons.book_open}/>"Book"</NavLink>
        <NavLink to="/check" section="check"><Icon name={icons.spell_check}/>"Check"</NavLink>
        <NavLink to="/circles" section="circles">
          <Icon name={icons.refresh_cw}/>"Circles"
          if @waiting > 0 { <span class="badge danger">"{@waiting}"</span> }
        </NavLink>
        if @me.allowed.has(:log) {
          <NavLink to="/log" section="log"><Icon name={icons.pen_line}/>"Log"</NavLink>
        }
      </nav>
      <div class="row"><AccountMenu me={@me}/></div>
    </header>
    <main class="flow">children()</main>
  </div>
  <dialog.ConfirmDialog/>
  <MoveDialog/>
  <toasts.ToastList/>
}

view NavLink(to: Href, section: Str, children: view()) {
  live is_current = (router.segments().first() else "") == section

  <a href={to} aria-current={if @is_current { "page" }}>
    children()
  </a>
}

view AccountMenu(me: Me) {
  <menus.Menu class="ghost" aria-label="Your menu">
    view label() {
      <Avatar name={me.name}/>
      <span class="wide-only">{me.name}</span>
      <Icon name={icons.chevron_down}/>
    }
    <menus.MenuLink href="/clients">"Clients and languages"</menus.MenuLink>
    if me.role is :lead { <menus.MenuLink href="/people">"People"</menus.MenuLink> }
    <menus.MenuLink href="/account">"Your account"</menus.MenuLink>
    <menus.MenuItem on.click={Server.sign_out("/")}>"Sign out"</menus.MenuItem>
  </menus.Menu>
}

// Goes around what a visitor sees, and says what the app is for.
pub view Cover(children: view()) {
  <main class="cover">
    <div class="stack">
      <p class="brand"><Icon name={icons.refresh_cw}/>"Corrections"</p>
      <p class="motto">
        <del>"Log in."</del> " "
        <del>"Sign in."</del> " "
        <del>"Log in."</del> " "
        <ins>"Sign in."</ins>
      </p>
      <p class="muted">
        "The agency's book of corrections. It notices when they go in circles, and keeps the ruling that ends each one."
      </p>
    </div>
    <div class="stack">children()</div>
  </main>
}

// A screen's title, a sentence about it, and any buttons.
pub view Heading(title: Str, about: Str, children: view()) {
  <title>"{title} · Corrections"</title>
  <header>
    <hgroup><h1>{title}</h1><p>{about}</p></hgroup>
    children()
  </header>
}

// An input and its label. If what's typed is refused, Stet puts the reason after the label, inside
// the div.
pub view Field(label: Str, ...input) {<div><label>{label} <input .../></label></div>}

pub view Named(name: Str) {
  <span class="person"><Avatar name={name}/><span>{name}</span></span>
}
