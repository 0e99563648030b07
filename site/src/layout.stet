// The frames that go around the screens.
import avatar { Avatar }
import drafts
import icons { Icon }
import router
import widgets/toasts
import widgets/tooltips
import ../../src/account
import ./sign_in { SignInAgain }

// Goes around every screen.
pub view Layout(children: view()) {
  <title>"Room on the Data Logger"</title>
  if Server.session_ended { <SignInAgain/> }

  // An invisible screen keeps its typing and its scroll position.
  <div class.signed-out={Server.session_ended}>children()</div>

  // These would go on showing with the sign-in form, and may name anything on the screen.
  if not Server.session_ended {
    <toasts.ToastList/>
    <tooltips.Tooltips/>
  }

  // The last title wins, and the screen's may be private.
  if Server.session_ended { <title>"Sign in again"</title> }
}

// Goes around the screens that need an account.
pub view Shell(children: view()) in Layout {
  live name = await Server.account.my_name()
  live is_staff = await Server.account.is_staff()

  // One person's approval changes the costs on everyone's screen.
  task live { await Server.follow_changes() }

  <div class="shell">
    <header class="dark">
      <a class="brand" href="/"><Icon name={icons.activity}/>"Logger Room"</a>
      <nav>
        <a href="/" aria-current={if is_in("") or is_in("runs") { "page" }}>
          <Icon name={icons.flag}/>"Runs"
        </a>
        <a href="/sensors" aria-current={if is_in("sensors") { "page" }}>
          <Icon name={icons.radio}/>"Sensors"
        </a>
        if @is_staff {
          <a href="/people" aria-current={if is_in("people") { "page" }}>
            <Icon name={icons.users}/>"People"
          </a>
        }
      </nav>
      <div class="row">
        <a class="row me" href="/account" aria-label="Your account">
          <Avatar name={@name}/>
          <span class="wide-only">{@name}</span>
        </a>
        <button class="ghost small" on.click={Server.sign_out("/")}>"Sign out"</button>
      </div>
    </header>
    <main class="flow">children()<drafts.UnsavedDrafts/></main>
  </div>
}

fn is_in(section: Str) -> Bool { (router.segments().first() else "") == section }

// Goes around the screens that a visitor can open.
pub view Lobby(children: view()) in Layout { <main class="flow narrow">children()</main> }
