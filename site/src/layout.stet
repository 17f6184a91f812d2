// What the screens share.
import drafts
import router
import widgets/dialog
import widgets/toasts
import ../../src/account
import ./sign_in { SignInAgain }

// Goes around every screen.
pub view Layout(children: view()) {
  <title>"How Much Pipe We Saw"</title>
  if Server.session_ended { <SignInAgain/> }

  // An invisible screen keeps its typing and its scroll position.
  <div class="sheet-of-paper" class.signed-out={Server.session_ended}>
    <header class="masthead"><a href="/">"How Much Pipe We Saw"</a></header>
    children()
  </div>

  // The last title wins, and the screen's may be private.
  if Server.session_ended { <title>"Sign in again"</title> }
}

// Goes around the screens that a visitor can open.
pub view Entrance(children: view()) in Layout { <main class="entrance stack">children()</main> }

// Goes around the screens that need an account.
pub view Paper(children: view()) in Layout {
  live name = await Server.account.my_name()
  live is_supervisor = await Server.account.is_supervisor()

  // This brings other crews' runs to whichever screen is open.
  task live { await Server.follow_changes() }

  <nav class="sections" aria-label="Sections">
    <NavLink href="/">"Front page"</NavLink>
    <NavLink href="/streets">"All streets"</NavLink>
    if @is_supervisor {
      <NavLink href="/new-street">"Add a street"</NavLink>
      <NavLink href="/people">"People"</NavLink>
    }
    <span class="whoami">
      <NavLink href="/account">{@name}</NavLink>
      <button class="link" on.click={Server.sign_out("/")}>"Sign out"</button>
    </span>
  </nav>
  <main class="stack">children()</main>
  <drafts.UnsavedDrafts/>
  <dialog.ConfirmDialog/>
  <toasts.ToastList/>
}

pub view NavLink(href: Href, children: view()) {
  live path = "/{router.segments().join("/")}"

  <a href={href} aria-current={if @path == "{href}" { "page" }}>
    children()
  </a>
}

// An input and its label. If what's typed is refused, Stet puts the reason after the label, inside
// the div.
pub view Field(label: Str, ...input) {<div><label>{label} <input .../></label></div>}
