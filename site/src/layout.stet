// What goes around the screens.
import avatar { Avatar }
import drafts
import icons { Icon }
import router
import widgets/dialog
import widgets/toasts
import ../../src/account
import ./sign_in { SignInAgain }

// Goes around every screen, including the sign-in form.
pub view Layout(children: view()) {
  <title>"Forklift Rodeo"</title>
  if Server.session_ended { <SignInAgain/> }

  // An invisible screen keeps its typing and its scroll position.
  <div class.signed-out={Server.session_ended}>children()</div>
  <dialog.ConfirmDialog/>
  <toasts.ToastList/>

  // The last title wins, and the screen's may be private.
  if Server.session_ended { <title>"Sign in again"</title> }
}

// Goes around a screen that a visitor can see.
pub view Gate(children: view()) in Layout { <Entrance>children()</Entrance> }

pub view Entrance(children: view()) {
  <main class="gate">
    <div class="poster">
      <Icon name={icons.forklift}/>
      <p class="poster-title">"Forklift Rodeo Duels"</p>
      <p>
        "Two drivers, two trucks, and one run on each. Fewer cones touched wins, and the clock only breaks a tie."
      </p>
    </div>
    <div class="stack">children()</div>
  </main>
}

// Goes around the screens that need an account.
pub view Shell(children: view()) in Layout {
  live me = await Server.account.me()
  live section = router.segments().first() else "rodeos"

  task live { await Server.follow_changes() }

  <div class="shell">
    <header>
      <a class="brand" href="/"><Icon name={icons.forklift}/>"Forklift Rodeo"</a>
      <nav>
        <a href="/" aria-current={if @section == "rodeos" { "page" }}>
          <Icon name={icons.trophy}/>
          "Rodeos"
        </a>
        if @me.role is :supervisor {
          <a href="/people" aria-current={if @section == "people" { "page" }}>
            <Icon name={icons.users}/>
            "People"
          </a>
        }
        <a href="/account" aria-current={if @section == "account" { "page" }}>
          <Icon name={icons.id_card}/>
          "Account"
        </a>
      </nav>
      <div class="row">
        <Avatar name={@me.name}/>
        <span class="who wide-only">"{@me.name} " <small>{@me.role.label}</small></span>
        <button class="ghost small" on.click={Server.sign_out("/")}>"Sign out"</button>
      </div>
    </header>
    <main class="flow">children() <drafts.UnsavedDrafts/></main>
  </div>
}

// An input and its label. If what's typed is refused, Stet puts the reason after the label, inside
// the div.
pub view Field(label: Str, ...input) {<div><label>{label} <input .../></label></div>}
