// What the screens share.
import avatar { Avatar }
import drafts
import icons { Icon }
import router
import widgets/dialog
import widgets/menus
import widgets/toasts
import widgets/tooltips
import ../../src/account
import ./sign_in { SignInAgain }

// Goes around every screen.
pub view Layout(children: view()) {
  <title>"Plain Words"</title>
  if Server.session_ended { <SignInAgain/> }

  // An invisible screen keeps its typing and its scroll position.
  <div class.signed-out={Server.session_ended}>children()</div>
  <dialog.ConfirmDialog/>
  <toasts.ToastList/>
  <tooltips.Tooltips/>

  // The last title wins, and the screen's may be private.
  if Server.session_ended { <title>"Sign in again"</title> }
}

// The bar along the top, which offers each person only the screens that they may see.
pub view Shell(children: view()) in Layout {
  live viewer = await Server.account.viewer()

  task live { await Server.follow_changes() }

  <div class="shell">
    <header>
      <a class="brand" href="/"><Icon name={icons.book_open_text}/>"Plain Words"</a>
      <nav>
        <NavLink href="/" sections={["", "words"]}><Icon name={icons.book_a}/>"Dictionary"</NavLink>
        <NavLink href="/basic" sections={["basic"]}>
          <Icon name={icons.blocks}/>"Basic words"
        </NavLink>
        if @viewer.is_on_team {
          <NavLink href="/workshop" sections={["workshop", "propose"]}>
            <Icon name={icons.pen_line}/>"Workshop"
          </NavLink>
        }
        if @viewer.is_chief {
          <NavLink href="/people" sections={["people"]}><Icon name={icons.users}/>"People"</NavLink>
        }
      </nav>
      <div class="row">
        if @viewer.name is some(name) {
          <AccountMenu name={name}/>
        } else {
          <a class="button" href="/sign-in">"Team sign-in"</a>
        }
      </div>
    </header>
    <main class="flow">
      if @viewer.name is not none and not @viewer.is_on_team {
        <p class="alert">
          "You've joined as a reader. To write entries, ask the chief editor to put you on the team."
        </p>
      }
      children()
      <drafts.UnsavedDrafts/>
    </main>
  </div>
}

// For a screen that has just one small form.
pub view Narrow(children: view()) in Shell { <div class="stack narrow-screen">children()</div> }

// The link is highlighted while the address begins with one of `sections`.
view NavLink(href: Href, sections: [Text], children: view()) {
  live is_current = sections.has(router.segments().first() else "")

  <a href={href} aria-current={if @is_current { "page" }}>
    children()
  </a>
}

view AccountMenu(name: Str) {
  <menus.Menu aria-label="Account menu" class="ghost">
    view label() {
      <Avatar name={name}/>
      <span class="wide-only">{name}</span>
    }
    <menus.MenuLink href="/account">"Your account"</menus.MenuLink>
    <menus.MenuItem on.click={Server.sign_out("/")}>"Sign out"</menus.MenuItem>
  </menus.Menu>
}

// An input and its label. If what's typed is refused, Stet puts the reason after the label, inside
// the div.
pub view Field(label: Str, ...input) {<div><label>{label} <input .../></label></div>}
