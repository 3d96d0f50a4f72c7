// What the screens share.
import avatar { Avatar }
import calls { CallError }
import icons { Icon }
import router
import widgets/dialog
import widgets/toasts
import ../../src/account { Me }
import ../../src/field
import ../../src/log
import ./field_kit
import ./field_kit { KeepKit }
import ./half_typed
import ./outbox
import ./outbox { KeepSending }
import ./sign_in { SignInAgain, SignInForm }
import ./spoor { Track }

// Goes around everything.
pub view Layout(children: view()) {
  <title>"Spoor"</title>
  if Server.session_ended { <SignInAgain/> }

  // An invisible screen keeps its typing and its scroll position.
  <div class.signed-out={Server.session_ended}>children()</div>
  <dialog.ConfirmDialog/>
  <toasts.ToastList/>

  // The last title wins, and the screen's may be private.
  if Server.session_ended { <title>"Sign in again"</title> }
}

// Each screen draws its own <main>. This awaits nothing, so that it's there with no signal.
pub view Shell(children: view()) in Layout {
  <div class="shell">
    if field_kit.fetched is some(fetched) { <Bar me={fetched.kit.me}/> } else { <BarWithoutKit/> }
    children()
  </div>
}

// For visitors, and for staff who have just signed in.
view BarWithoutKit() {
  live answer = Server.account.me()

  <Bar me={@answer else none}/>
}

// The links that suit whoever is reading.
view Bar(me: Me?) {
  live role = me?.role else :visitor

  // Staff work together, so their screens follow each other's changes.
  task follow {
    run while @role != :visitor

    await Server.follow_changes()
  }

  if @role != :visitor { <KeepKit/> <KeepSending/> }
  <header>
    <a class="brand" href="/"><Track spoor={:three_toes}/>"Spoor"</a>
    <nav>
      <NavLink to="/" icon={icons.binoculars}>"Sightings"</NavLink>
      <NavLink to="/animals" icon={icons.paw_print}>"Animals"</NavLink>
      if @role != :visitor {
        <NavLink to="/log" icon={icons.notebook_pen}>
          "Log" if @role == :ranger and field_kit.has_signal { <ToDo/> }
        </NavLink>
      }
      if @role == :warden {
        <NavLink to="/review" icon={icons.stamp}>
          "Review" if field_kit.has_signal { <ToDo/> }
        </NavLink>
        <NavLink to="/park" icon={icons.map}>"Park"</NavLink>
        <NavLink to="/people" icon={icons.users}>"People"</NavLink>
      }
    </nav>
    <AccountLinks me={me}/>
  </header>
}

// For a screen that's just a form or a short list.
pub view NarrowPage(children: view()) in Shell { <main class="flow narrow">children()</main> }

// These two refuse anyone who shouldn't be on the screens inside them.
pub view RangerPage(children: view()) in Shell {
  live _allowed = await Server.log.to_do()

  children()
}

pub view WardenPage(children: view()) in Shell {
  live _allowed = await Server.account.check_is_warden()

  children()
}

// For the rangers' screens that work with no signal. They're drawn once the phone has a kit, and
// don't wait for the server.
pub view FieldPage(children: view()) in Shell {
  if field_kit.fetched is none { <WhyNoKit/> } else { children() }
}

view WhyNoKit() {
  live kit = Server.field.kit()

  if @kit.failure is some(error) { <Refusal error={error}/> }
}

// What takes the place of a screen that can't be shown.
pub view Refusal(error: CallError) {
  <main class="flow narrow">
    // If a session has just ended, the layout is already offering a sign-in.
    if error.kind is :signed_out and not Server.session_ended {
      <SignInForm/>
    } else if error.kind is :unreachable and field_kit.fetched is not none {
      <hgroup>
        <h1>"This screen needs a signal"</h1>
        <p>"You can log without one. Your sightings are sent when it's back."</p>
      </hgroup>
      <div class="row">
        <a class="button primary" href="/log/new">"Log a sighting"</a>
        <a class="button" href="/log">"Patrol log"</a>
      </div>
    } else {
      <h1>{error.message}</h1>
      <a href="/">"Go to the sightings"</a>
    }
  </main>
}

view NavLink(to: Href, icon: icons.Drawing, children: view()) {
  live is_current = "/{router.segments().first() else ""}" == "{to}"

  <a href={to} aria-current={if @is_current { "page" }}>
    <Icon name={icon}/>children()
  </a>
}

// How many sightings need this person.
view ToDo() {
  live count = Server.log.to_do()

  task give_up {
    restart on @count.failure

    if @count.failure is some(error) { field_kit.note_failure(error) }
  }

  if @count is some(count) and count > 0 { <b class="count">{count}</b> }
}

view AccountLinks(me: Me?) {
  <div class="row">
    if me is some(account) {
      <a href="/account" aria-label="Your account"><Avatar name={account.name}/></a>
      // This waits for unfinished saves itself, and holds even if the tab is closed meanwhile.
      <button
        class="ghost"
        on.click={
          if await outbox.agrees_to_sign_out() {
            half_typed.erase()
            Server.sign_out("/")
          }
        }
      >
        "Sign out"
      </button>
    } else {
      <a class="button ghost" href="/sign-in">"Staff sign-in"</a>
    }
  </div>
}

// An input and its label. If what's typed is refused, Stet puts the reason after the label, inside
// the div.
pub view Field(label: Str, ...input) {<div><label>{label} <input .../></label></div>}
