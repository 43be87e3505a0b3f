// What the screens share.
import avatar { Avatar }
import icons { Icon }
import router
import widgets/dialog
import widgets/toasts
import ../../src/account
import ../../src/inbox
import ./sign_in { SignInAgain }

// Goes around every screen.
pub view Layout(children: view()) {
  <title>"The Last Few Seeds"</title>
  if Server.session_ended { <SignInAgain/> }

  // An invisible screen keeps its typing and its scroll position.
  <div class.signed-out={Server.session_ended}>children()</div>

  // The last title wins, and the screen's may be private.
  if Server.session_ended { <title>"Sign in again"</title> }
}

// Goes around the members' screens.
pub view Shell(children: view()) in Layout {
  live name = await Server.account.my_name()
  live is_curator = await Server.account.is_curator()
  live to_do = await Server.inbox.to_do()

  task live { await Server.follow_changes() }

  <div class="shell">
    <header>
      <Brand/>
      <nav>
        <NavLink href="/" sections={["", "varieties"]}>
          <Icon name={icons.library_big}/>"Varieties"
        </NavLink>
        <NavLink href="/packets" sections={["packets"]}>
          <Icon name={icons.package_open}/>"My packets"
          if @to_do.to_answer_or_mail > 0 {
            <span class="badge primary" title="To answer or mail">{@to_do.to_answer_or_mail}</span>
          }
        </NavLink>
        <NavLink href="/garden" sections={["garden"]}>
          <Icon name={icons.sprout}/>"My garden"
          if @to_do.overdue > 0 {
            <span class="badge danger" title="Overdue promises">{@to_do.overdue}</span>
          }
        </NavLink>
        if @is_curator {
          <NavLink href="/curator" sections={["curator"]}>
            <Icon name={icons.clipboard_list}/>"Desk"
          </NavLink>
          <NavLink href="/people" sections={["people"]}><Icon name={icons.users}/>"People"</NavLink>
        }
      </nav>
      <div class="row">
        <a class="account" href="/account" aria-label="Your account"><Avatar name={@name}/></a>
        <button class="ghost small" on.click={Server.sign_out("/")}>"Sign out"</button>
      </div>
    </header>
    <main class="flow">children()</main>
  </div>
  <dialog.ConfirmDialog/>
  <toasts.ToastList/>
}

pub view Brand() {
  <a class="brand" href="/"><Icon name={icons.sprout}/>"The Last Few Seeds"</a>
}

// The link is marked as current while the address begins with one of `sections`.
view NavLink(sections: [Str], children: view(), ...a) {
  live is_current = sections.has(router.segments().first() else "")

  <a aria-current={if @is_current { "page" }} ...>
    children()
  </a>
}

// An input and its label. If what's typed is refused, Stet puts the reason after the label, inside
// the div.
pub view Field(label: Str, ...input) {<div><label>{label} <input .../></label></div>}

// The same for several lines of text.
pub view LongField(label: Str, ...textarea) {
  <div><label>{label} <textarea ...></textarea></label></div>
}

// Stands in for a list that has no rows.
pub view Empty(title: Str, children: view()) {
  <div class="empty"><strong>{title}</strong><p>children()</p></div>
}
