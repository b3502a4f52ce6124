// The frames that go around the screens.
import drafts
import icons { Icon }
import router
import widgets/dialog
import widgets/menus
import widgets/toasts
import ../../src/account { Me }
import ./sign_in { SignInAgain }

// Goes around every screen.
view Layout(children: view()) {
  <title>"Places for the Lottery"</title>
  if Server.session_ended { <SignInAgain/> }

  // An invisible screen keeps its typing and its scroll position.
  <div class.signed-out={Server.session_ended}>
    children()
    <dialog.ConfirmDialog/>
    <toasts.ToastList/>
  </div>

  // The last title wins, and the screen's may be private.
  if Server.session_ended { <title>"Sign in again"</title> }
}

// Goes around the app's main screens.
pub view Shell(children: view()) in Layout {
  live me = await Server.account.me()

  // Shows what other people have done meanwhile.
  task live { await Server.follow_changes() }

  <div class="shell">
    <header>
      <Brand/>
      if @me is some(me) {
        <Navigation is_planner={me.is_planner}/>
        <AccountMenu me={me}/>
      } else {
        <a class="button ghost end" href="/sheets">"Staff sign-in"</a>
      }
    </header>
    <main class="flow">
      children()
      <drafts.UnsavedDrafts/>
    </main>
  </div>
}

// Goes around signing in and errors, which have to be drawn even if no query can be answered.
pub view Doorway(children: view()) in Layout {
  <div class="shell">
    <header><Brand/></header>
    <main class="flow narrow">children()</main>
  </div>
}

view Brand() {
  <a class="brand" href="/"><Icon name={icons.school}/>"Places for the Lottery"</a>
}

view Navigation(is_planner: Bool) {
  <nav aria-label="Main">
    <NavLink section="" icon={icons.globe} label="Places"/>
    <NavLink section="sheets" icon={icons.clipboard_list} label="Sheets"/>
    if is_planner {
      <NavLink section="schools" icon={icons.building_2} label="Schools"/>
      <NavLink section="district" icon={icons.sliders_horizontal} label="District"/>
      <NavLink section="people" icon={icons.users} label="People"/>
    }
  </nav>
}

// `section` is the first part of the link's path.
view NavLink(section: Str, icon: icons.Drawing, label: Str) {
  live is_current = (router.segments().first() else "") == section

  <a href="/{section}" aria-current={if @is_current { "page" }}>
    <Icon name={icon}/>{label}
  </a>
}

view AccountMenu(me: Me) {
  <menus.Menu class="ghost end" aria-label="Account menu">
    view label() {
      <Icon name={icons.circle_user}/><span class="wide-only">{me.name}</span>
    }
    <menus.MenuLink href="/account">"Your account"</menus.MenuLink>
    <menus.MenuItem on.click={Server.sign_out("/")}>"Sign out"</menus.MenuItem>
  </menus.Menu>
}

// An input and its label. If what's typed is refused, Stet puts the reason after the label, inside
// the div.
pub view Field(label: Str, ...input) {<div><label>{label} <input .../></label></div>}

// A part of a settings screen.
pub view Setting(title: Str, purpose: Str, children: view()) {
  <section class="setting">
    <hgroup><h2>{title}</h2><p>{purpose}</p></hgroup>
    <div class="stack">children()</div>
  </section>
}
