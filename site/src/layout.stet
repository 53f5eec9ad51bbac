// What the screens share.
import avatar { Avatar }
import icons { Icon }
import router
import widgets/dialog
import widgets/toasts
import ../../src/account
import ./sign_in { SignInAgain }

// Goes around every screen.
pub view Layout(children: view()) {
  <title>"Bottega"</title>
  if Server.session_ended { <SignInAgain/> }

  // An invisible screen keeps its typing and its scroll position.
  <div class.signed-out={Server.session_ended}>children()</div>

  // The last title wins, and the screen's may be private.
  if Server.session_ended { <title>"Sign in again"</title> }
}

// Goes around the screens that a visitor can use.
pub view Doorway(children: view()) in Layout { <main class="flow narrow">children()</main> }

// Goes around the screens that need an account.
pub view Shell(children: view()) in Layout {
  live name = await Server.account.my_name()
  live is_assistant = await Server.account.is_assistant()

  // This shows what others have done meanwhile, and brings in the new day at midnight.
  task live { await Server.follow_changes() }

  <div class="shell side">
    <header>
      <a class="brand" href="/"><Icon name={icons.layers}/>"Bottega"</a>
      <nav>
        if @is_assistant {
          <NavLink section="today"><Icon name={icons.paintbrush}/>"Today"</NavLink>
          <NavLink section="plan"><Icon name={icons.list_todo}/>"Plan"</NavLink>
        }
        <NavLink section="orders">
          <Icon name={icons.clipboard_list}/>
          if @is_assistant { "Orders" } else { "My orders" }
        </NavLink>
        if @is_assistant {
          <NavLink section="panels"><Icon name={icons.gallery_vertical_end}/>"Panels"</NavLink>
        }
        <NavLink section="finishes"><Icon name={icons.book_open}/>"Finishes"</NavLink>
        <NavLink section="calendar"><Icon name={icons.calendar_days}/>"Calendar"</NavLink>
        if @is_assistant {
          <NavLink section="catalog"><Icon name={icons.paint_bucket}/>"Catalog"</NavLink>
          <NavLink section="people"><Icon name={icons.users}/>"People"</NavLink>
        }
      </nav>
      <div class="row me">
        <a href="/account" aria-label="Your account">
          <Avatar name={@name}/>
          <span class="wide-only">{@name}</span>
        </a>
        <button class="ghost small" on.click={Server.sign_out("/")}>"Sign out"</button>
      </div>
    </header>
    <main class="flow">children()</main>
  </div>
  <dialog.ConfirmDialog/>
  <toasts.ToastList/>
}

view NavLink(section: Str, children: view()) {
  <a href="/{section}" aria-current={if router.segments().first() == section { "page" }}>
    children()
  </a>
}

// An input and its label. If what's typed is refused, Stet puts the reason after the label, inside
// the div.
pub view Field(label: Str, ...input) {<div><label>{label} <input .../></label></div>}

pub view FormButtons(accept: Str, on.cancel) {
  <footer>
    <button type="button" on.click={on.cancel()}>"Cancel"</button>
    <button class="primary">{accept}</button>
  </footer>
}
