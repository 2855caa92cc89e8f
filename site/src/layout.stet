// What the screens share.
import avatar { Avatar }
import drafts { UnsavedDrafts }
import icons { Icon }
import router
import widgets/dialog
import widgets/toasts
import widgets/tooltips
import ../../src/account
import ./sign_in { SignInAgain }

// Goes around every screen.
pub view Layout(children: view()) {
  <title>"Eruption Odds"</title>
  if Server.session_ended { <SignInAgain/> }

  // An invisible screen keeps its typing and its scroll position.
  <div class.signed-out={Server.session_ended}>children()</div>
  <dialog.ConfirmDialog/>
  <toasts.ToastList/>
  <tooltips.Tooltips/>

  // The last title wins, and the screen's may be private.
  if Server.session_ended { <title>"Sign in again"</title> }
}

// Goes around the screens that need an account.
pub view Shell(children: view()) in Layout {
  live name = await Server.account.my_name()
  live is_facilitator = await Server.account.is_facilitator()
  live section = router.segments().first() else "questions"

  task live { await Server.follow_changes() }

  <div class="shell">
    <header>
      <a class="brand" href="/"><Icon name={icons.mountain}/>"Eruption Odds"</a>
      <nav>
        <a href="/" aria-current={if @section == "questions" { "page" }}>
          <Icon name={icons.activity}/>
          "Questions"
        </a>
        <a href="/guide" aria-current={if @section == "guide" { "page" }}>
          <Icon name={icons.dices}/>
          "How it works"
        </a>
        if @is_facilitator {
          <a href="/people" aria-current={if @section == "people" { "page" }}>
            <Icon name={icons.users}/>
            "People"
          </a>
        }
      </nav>
      <div class="row">
        <a class="button ghost" href="/account" aria-label="Your account">
          <Avatar name={@name}/>
          <span class="wide-only own-name">{@name}</span>
        </a>
        <button class="ghost" on.click={Server.sign_out("/")}>"Sign out"</button>
      </div>
    </header>
    <main class="flow">children() <LeftoverTyping/></main>
  </div>
}

// What was typed in a form that has since gone. It's private, so it isn't printed with the results.
pub view LeftoverTyping() { <div class="unprinted"><UnsavedDrafts/></div> }

// Goes around a form that needs no account.
pub view NarrowPage(children: view()) in Layout { <main class="flow narrow">children()</main> }

// An input and its label. If what's typed is refused, Stet puts the reason after the label, inside
// the div.
pub view Field(label: Str, ...input) {<div><label>{label} <input .../></label></div>}
