// The frame around the screens.
import avatar { Avatar }
import icons { Icon }
import router
import widgets/dialog
import widgets/menus
import widgets/toasts
import ../../src/account { Me }
import ../../src/answers
import ../../src/drafts
import ../../src/marks
import ../../src/today
import ./server_clock { keep_time }
import ./sign_in { SignInAgain }
import ./signal_line { SignalLine, SignalNotices }

// Goes around every screen, including the sign-in form.
pub view Layout(children: view()) {
  <title>"Which Lot Today"</title>
  if Server.session_ended { <SignInAgain/> }

  // An invisible screen keeps its typing and its scroll position.
  <div class.signed-out={Server.session_ended}>children()</div>
  <dialog.ConfirmDialog/>
  <toasts.ToastList/>

  // The last title wins, and the screen's may be private.
  if Server.session_ended { <title>"Sign in again"</title> }
}

// Goes around the screens that need an account.
pub view Shell(children: view()) in Layout {
  live me = await Server.account.me()

  // A page forgets a result that nothing asks for. These keep what Look up needs on every screen,
  // so that it still opens with no signal.
  live book = await Server.answers.approved()
  live _today = await Server.today.current()
  live heard_marks = await Server.marks.current()

  live minute = await Server.marks.minute()
  live _clock = keep_time(@minute)

  task live { await Server.follow_changes() }

  <div class="shell">
    <header class="dark">
      <a class="brand" href="/" aria-label="Which Lot Today"><Brand/></a>
      <nav>
        <NavLink href="/"><Icon name={icons.signpost}/>"Look up"</NavLink>
        if @me.may_supervise {
          <NavLink href="/lots"><Icon name={icons.square_parking}/>"Lots"</NavLink>
        }
        <NavLink href="/rules"><Icon name={icons.book_open}/>"Rules"</NavLink>
        if @me.may_draft {
          <DraftsLink/>
          <NavLink href="/grid"><Icon name={icons.layout_grid}/>"Grid"</NavLink>
          <NavLink href="/history"><Icon name={icons.history}/>"History"</NavLink>
        }
        if @me.may_supervise {
          <NavLink href="/lists"><Icon name={icons.list}/>"Lists"</NavLink>
          <NavLink href="/people" class="crew-link"><Icon name={icons.users}/>"Crew"</NavLink>
        }
      </nav>
      <SignalLine book={@book} heard_marks={@heard_marks}/>
      <SignalNotices/>
      <AccountMenu me={@me}/>
    </header>
    <main class="flow">children()</main>
  </div>
}

// Goes around what a visitor can see.
pub view Entrance(children: view()) {
  <main class="entrance">
    <div class="stack">
      <p class="brand"><Brand/></p>
      children()
    </div>
  </main>
}

view Brand() {
  <span class="brand-mark" aria-hidden="true">"P"</span>
  <span class="brand-name">"Which Lot Today"</span>
}

view NavLink(href: Href, children: view(), ...a) {
  live is_current = "{href}" == "/{router.segments().first() else ""}"

  <a href={href} aria-current={if @is_current { "page" }} ...>
    children()
  </a>
}

// The badge counts the drafts that are waiting for this person.
view DraftsLink() {
  live all = Server.drafts.list()
  live count = @all?.count(it => it.may_review or (it.is_mine and not it.is_waiting)) else 0

  <NavLink href="/drafts">
    <Icon name={icons.pencil_line}/>
    "Drafts"
    if @count > 0 { <span class="badge">"{@count}"</span> }
  </NavLink>
}

view AccountMenu(me: Me) {
  <div class="row">
    <menus.Menu aria-label="Account" class="ghost">
      view label() {
        <Avatar name={me.name}/>
        <span class="role-title">{me.role.title}</span>
      }
      <menus.MenuLink href="/account">"Your account"</menus.MenuLink>
      if me.may_supervise { <menus.MenuLink href="/people">"Crew"</menus.MenuLink> }
      <menus.MenuItem on.click={Server.sign_out("/")}>"Sign out"</menus.MenuItem>
    </menus.Menu>
  </div>
}

// Stands in for a screen that has nothing to show until all four lists have something on them.
pub view ListsNeeded() {
  live me = Server.account.me()

  <div class="empty">
    <Icon name={icons.traffic_cone}/>
    <h2>"The lists aren't ready yet"</h2>
    <p>"A supervisor has to add at least one pass, vehicle, event and lot."</p>
    if @me?.may_supervise == true {
      <a class="button primary" href="/lists">"Fill in the lists"</a>
    }
  </div>
}

// An input and its label. If what's typed is refused, Stet puts the reason after the label, inside
// the div.
pub view Field(label: Str, ...input) {<div><label>{label} <input .../></label></div>}
