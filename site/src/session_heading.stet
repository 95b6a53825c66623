// The heading of a session's column on the board, with its menu.
import icons { Icon }
import widgets/dialog
import widgets/menus
import widgets/toasts
import ./editing
import ./parts { ServedBadge }
import ./study
import ./wording { ordinal }

action reopen(session: Int) {
  skip if running

  before = copy study.plan
  lost = before.excluded_in(session)
  if lost > 0
      and not await dialog.confirm(
        "Reopen session {session + 1}?",
        "{lost.with_noun("serving is", "servings are")} now excluded, and would be taken out of the orders and the key.",
        accept: "Reopen",
        is_destructive: true,
      ) {
    return
  }

  // Another tab may have changed what she agreed to.
  if study.plan != before {
    toasts.show("The study was changed meanwhile, so nothing was reopened.")
    return
  }

  study.change(plan => plan.reopen(session))
}

pub view SessionHeading(session: Int) {
  live is_served = study.plan.is_served(session)

  if @is_served { <ServedBadge/> }
  <menus.Menu class="session-name ghost small">
    view label() { "Session {session + 1}" <Icon name={icons.chevron_down}/> }
    if @is_served {
      <menus.MenuItem on.click={reopen(session)}>
        <Icon name={icons.lock_open}/>"Reopen"
      </menus.MenuItem>
      <p class="menu-hint">"To mark someone as absent, click one of their servings."</p>
    } else {
      <OpenSessionItems session={session}/>
    }
  </menus.Menu>
  <div class="order">
    for position in 0..study.setup.positions { <small>{ordinal(position)}</small> }
  </div>
}

view OpenSessionItems(session: Int) {
  live slots = study.setup.slots().filter(slot => slot.session == session)

  fn clear() {
    chosen = copy @slots
    study.change(plan => plan.clear(chosen))
  }

  <menus.MenuItem on.click={editing.set_pinned(@slots, true)}>
    <Icon name={icons.pin}/>"Pin the whole session"
  </menus.MenuItem>
  <menus.MenuItem on.click={editing.set_pinned(@slots, false)}>
    <Icon name={icons.pin_off}/>"Unpin the whole session"
  </menus.MenuItem>
  <menus.MenuItem on.click={clear()}>
    <Icon name={icons.eraser}/>"Clear all that isn't pinned"
  </menus.MenuItem>
  if study.plan.has_serving_in(session) {
    <hr/>
    <menus.MenuItem on.click={study.change(plan => plan.mark_served(session))}>
      <Icon name={icons.lock}/>"Mark as served"
    </menus.MenuItem>
  }
}
