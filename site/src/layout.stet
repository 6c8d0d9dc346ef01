// What the screens share.
import avatar { Avatar }
import drafts
import icons { Icon }
import widgets/dialog
import widgets/toasts
import ../../src/account
import ./sign_in { SignInAgain }

// Goes around every screen.
pub view Layout(children: view()) {
  <title>"Byline"</title>
  if Server.session_ended { <SignInAgain/> }

  // An invisible screen keeps its typing and its scroll position.
  <div class.signed-out={Server.session_ended}>children()</div>

  // The last title wins, and the screen's may be private.
  if Server.session_ended { <title>"Sign in again"</title> }
}

// Goes around the screens that need an account.
pub view Shell(children: view()) in Layout {
  live name = await Server.account.my_name()

  // This shows what coauthors do as they do it.
  task live { await Server.follow_changes() }

  <div class="shell">
    <header>
      <a class="brand" href="/"><Icon name={icons.signature}/>"Byline"</a>
      <div class="row end">
        <a class="button ghost" href="/account" aria-label="Your account">
          <Avatar name={@name}/>
          <span class="wide-only">{@name}</span>
        </a>
        <button class="ghost" on.click={Server.sign_out("/")}>"Sign out"</button>
      </div>
    </header>
    children()
  </div>
  <dialog.ConfirmDialog/>
  <toasts.ToastList/>
  <drafts.UnsavedDrafts/>
}

// Goes around a screen that's one form or one short list.
pub view Narrow(children: view()) in Shell { <main class="flow narrow">children()</main> }

// The same, for a visitor.
pub view NarrowPublic(children: view()) in Layout { <main class="flow narrow">children()</main> }

pub view BackLink(label: Str, ...a) {
  <a class="back" ...><Icon name={icons.arrow_left}/><span>{label}</span></a>
}

// An input and its label. If what's typed is refused, Stet puts the reason after the label, inside
// the div.
pub view Field(label: Str, ...input) {<div><label>{label} <input .../></label></div>}
