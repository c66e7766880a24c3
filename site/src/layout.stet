// What the screens share.
import avatar { Avatar }
import icons { Icon }
import router
import tab
import widgets/dialog
import widgets/toasts
import ../../src/account { Profile }
import ../../src/lobby
import ../../src/matches
import ./sign_in { SignInAgain }

// Goes around every screen.
pub view Layout(children: view()) {
  <title>"Between the Filters"</title>
  if Server.session_ended { <SignInAgain/> }

  // An invisible screen keeps its typing and its scroll position.
  <div class.signed-out={Server.session_ended}>children()</div>

  // The last title wins, and the screen's may be private.
  if Server.session_ended { <title>"Sign in again"</title> }
}

// The bar along the top, for visitors as well as players.
pub view Shell(children: view()) in Layout {
  live profile = await Server.account.profile()
  var began_signed_in = @profile is not none

  task live { await Server.follow_changes() }

  // A hidden tab doesn't follow changes, but its title should. This doesn't stop when the profile
  // goes, since the screen's own queries may not have been refused yet.
  task keep_title_fresh {
    run while not tab.visible and @began_signed_in and not Server.session_ended

    loop {
      await sleep(15s)
      Server.refresh()
    }
  }

  <div class="shell">
    <header>
      <a class="brand" href="/"><Icon name={icons.gem}/>"Between the Filters"</a>
      <nav>
        <NavLink section="" label="Play"><Icon name={icons.swords}/></NavLink>
        <NavLink section="practice" label="Practice"><Icon name={icons.bot}/></NavLink>
        <NavLink section="learn" label="Learn"><Icon name={icons.lightbulb}/></NavLink>
        if @profile is not none {
          <NavLink section="tournaments" label="Tournaments"><Icon name={icons.medal}/></NavLink>
          <NavLink section="standings" label="Standings"><Icon name={icons.trophy}/></NavLink>
        }
        if @profile?.is_host == true {
          <NavLink section="host" label="Host"><Icon name={icons.users}/></NavLink>
        }
      </nav>
      if @profile is some(profile) { <AccountLinks profile={profile}/> }
    </header>
    <main class="flow">children()</main>
    <dialog.ConfirmDialog/>
    <toasts.ToastList/>
    if @profile is not none { <PairingNotice/> }
  </div>
}

view NavLink(section: Str, label: Str, children: view()) {
  live is_current = (router.segments().first() else "") == section

  // A link doesn't work if a hole in its path is empty.
  <a
    href={if section.is_empty() { "/" } else { "/{section}" }}
    aria-current={if @is_current { "page" }}
  >
    children() {label}
  </a>
}

view AccountLinks(profile: Profile) {
  <div class="row account-links">
    <a href="/account" aria-label="Your account"><Avatar name={profile.name}/></a>
    <button class="ghost" aria-label="Sign out" on.click={Server.sign_out("/")}>
      <Icon name={icons.log_out}/>
      <span class="wide-only">"Sign out"</span>
    </button>
  </div>
}

// Tells a player who is on some other screen that they have a match, there and in the tab's title.
view PairingNotice() {
  live status = Server.lobby.my_status()
  live match_id: Text? = if @status is some(:playing(id)) { id } else { none }
  live is_elsewhere = router.segments().last() is some(last) and @match_id != last

  task announce {
    run while @is_elsewhere
    restart on @match_id

    id = copy (@match_id else return)
    if await toasts.show_with_button("You have a match to play.", "Go to it", duration: 0s) {
      router.push("/matches/{id}")
    }
  }

  if @match_id is some(id) and router.segments() != ["matches", id] { <MatchTitle id={id}/> }
}

// This comes after the screen's own title, and so takes its place.
view MatchTitle(id: Text) {
  live found = Server.matches.show(id)

  if @found is some(shown) {
    news = if shown.is_my_turn() { "Your turn" } else { "You have a match" }
    <title>"{news} · Between the Filters"</title>
  }
}

// For a screen that's just a form.
pub view Narrow(children: view()) in Shell { <div class="stack narrow-screen">children()</div> }

// An input and its label. If what's typed is refused, Stet puts the reason after the label, inside
// the div.
pub view Field(label: Str, ...input) {<div><label>{label} <input .../></label></div>}
