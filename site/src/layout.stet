// What the screens share.
import avatar { Avatar }
import icons { Icon }
import router
import widgets/dialog
import widgets/toasts
import ../../src/account { Profile }
import ./match_news { MatchNews }
import ./sign_in { SignInAgain }

// Goes around every screen.
pub view Layout(children: view()) {
  <title>"Between the Filters"</title>
  if Server.session_ended { <SignInAgain/> }

  // An invisible screen keeps its typing and its scroll position.
  <div class.signed-out={Server.session_ended}>children()</div>

  // The last title wins, and the screen's may be private.
  if Server.session_ended { <title>"Sign in again"</title> }
}

// The bar along the top, for visitors as well as players.
pub view Shell(children: view()) in Layout {
  live profile = await Server.account.profile()

  task live { await Server.follow_changes() }

  <div class="shell">
    <header>
      <a class="brand" href="/"><Icon name={icons.gem}/>"Between the Filters"</a>
      <nav>
        <NavLink section="" label="Play"><Icon name={icons.swords}/></NavLink>
        <NavLink section="practice" label="Practice"><Icon name={icons.bot}/></NavLink>
        <NavLink section="learn" label="Learn"><Icon name={icons.lightbulb}/></NavLink>
        if @profile is not none {
          <NavLink section="tournaments" label="Tournaments"><Icon name={icons.medal}/></NavLink>
          <NavLink section="standings" label="Standings"><Icon name={icons.trophy}/></NavLink>
        }
        if @profile?.is_host == true {
          <NavLink section="host" label="Host"><Icon name={icons.users}/></NavLink>
        }
      </nav>
      if @profile is some(profile) { <AccountLinks profile={profile}/> }
    </header>
    <main class="flow">children()</main>
    <dialog.ConfirmDialog/>
    <toasts.ToastList class="toasts"/>
    <MatchNews is_signed_in={@profile is not none}/>
  </div>
}

view NavLink(section: Str, label: Str, children: view()) {
  live is_current = (router.segments().first() else "") == section

  // A link doesn't work if a hole in its path is empty.
  <a
    href={if section.is_empty() { "/" } else { "/{section}" }}
    aria-current={if @is_current { "page" }}
  >
    children() {label}
  </a>
}

view AccountLinks(profile: Profile) {
  <div class="row account-links">
    <a href="/account" aria-label="Your account"><Avatar name={profile.name}/></a>
    <button class="ghost" aria-label="Sign out" on.click={Server.sign_out("/")}>
      <Icon name={icons.log_out}/>
      <span class="wide-only">"Sign out"</span>
    </button>
  </div>
}

// For a screen that's just a form.
pub view Narrow(children: view()) in Shell { <div class="stack narrow-screen">children()</div> }
