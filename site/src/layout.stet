// What the screens share.
import avatar { Avatar }
import drafts
import icons { Icon }
import widgets/dialog
import widgets/menus
import widgets/toasts
import ../../src/account { Viewer }
import ./sign_in { SignInAgain }

// Goes around every screen.
pub view Layout(children: view()) {
  live viewer = await Server.account.viewer()

  task live { await Server.follow_changes() }

  <title>"Group Draw"</title>
  if Server.session_ended { <SignInAgain/> }

  // An invisible screen keeps its typing and its scroll position.
  <div class="shell" class.signed-out={Server.session_ended}>
    <header>
      <a class="brand" href="/"><Icon name={icons.trophy}/>"Group Draw"</a>
      <div class="row end">
        if @viewer is some(viewer) {
          <AccountMenu viewer={viewer}/>
        } else {
          <a class="button" href="/sign-in">"Sign in or join"</a>
        }
      </div>
    </header>
    <main class="flow">
      children()
      <drafts.UnsavedDrafts/>
    </main>
  </div>
  <dialog.ConfirmDialog/>
  <toasts.ToastList/>

  // The last title wins, and the screen's may be private.
  if Server.session_ended { <title>"Sign in again"</title> }
}

// Goes around a screen that's just one form.
pub view NarrowLayout(children: view()) in Layout {
  <div class="stack narrow-page">children()</div>
}

view AccountMenu(viewer: Viewer) {
  <span class="badge">{viewer.role.name}</span>
  <menus.Menu class="ghost" aria-label="Account menu">
    view label() {
      <Avatar name={viewer.name}/> <span class="wide-only">{viewer.name}</span>
    }
    <menus.MenuLink href="/account">"Your account"</menus.MenuLink>
    if viewer.is_official { <menus.MenuLink href="/people">"People"</menus.MenuLink> }
    <menus.MenuItem on.click={Server.sign_out("/")}>"Sign out"</menus.MenuItem>
  </menus.Menu>
}

// An input and its label. If what's typed is refused, Stet puts the reason after the label, inside
// the div.
pub view Field(label: Str, ...input) {<div><label>{label} <input .../></label></div>}
