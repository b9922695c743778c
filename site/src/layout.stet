// The frames that go around the screens.
import avatar { Avatar }
import icons { Icon }
import router
import widgets/dialog
import widgets/toasts
import ../../src/account
import ../../src/negotiations
import ./sign_in { SignInAgain }

// Goes around every screen.
pub view Layout(children: view()) {
  <title>"Flat Fee or Door Split"</title>
  if Server.session_ended { <SignInAgain/> }

  // An invisible screen keeps its typing and its scroll position.
  <div class.signed-out={Server.session_ended}>children()</div>

  // The last title wins, and the screen's may be private.
  if Server.session_ended { <title>"Sign in again"</title> }
}

// Goes around the forms that a visitor may use.
pub view Lobby(children: view()) in Layout { <main class="flow narrow">children()</main> }

// Goes around the screens that need an account, and keeps them up to date with the other side.
pub view Shell(children: view()) in Layout {
  live name = await Server.account.my_name()
  live is_house = await Server.account.is_staff()
  live summaries = await Server.negotiations.list()
  live waiting = @summaries.count(summary => summary.is_waiting)
  live section = router.segments().first() else ""

  task live { await Server.follow_changes() }

  <div class="shell">
    <header>
      <a class="brand" href="/"><Icon name={icons.drama}/>"Flat Fee or Door Split"</a>
      <nav>
        <a href="/" aria-current={if @section == "" or @section == "runs" { "page" }}>
          <Icon name={icons.ticket}/>"Board"
        </a>
        <a href="/negotiations" aria-current={if @section == "negotiations" { "page" }}>
          <Icon name={icons.handshake}/>"Negotiations"
          if @waiting > 0 {
            <span class="badge primary" title="Waiting for your answer">"{@waiting}"</span>
          }
        </a>
        if @is_house {
          <a href="/people" aria-current={if @section == "people" { "page" }}>
            <Icon name={icons.users}/>"People"
          </a>
        }
      </nav>
      <div class="row">
        <a class="me" href="/account" aria-label="Your account">
          <Avatar name={@name}/>
          <span class="wide-only">{@name}</span>
        </a>
        <button
          class="ghost icon"
          aria-label="Sign out"
          title="Sign out"
          on.click={Server.sign_out("/")}
        >
          <Icon name={icons.log_out}/>
        </button>
      </div>
    </header>
    <main class="flow">children()</main>
  </div>
  <dialog.ConfirmDialog/>
  <toasts.ToastList/>
}
