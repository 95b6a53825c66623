// The heading of a session's column on the board, with its menu.
import icons { Icon }
import widgets/menus
import ./parts { ServedBadge }
import ./plan_edits
import ./study
import ./wording { ordinal }

pub view SessionHeading(session: Int) {
  live is_served = study.plan.is_served(session)

  if @is_served { <ServedBadge/> }
  <menus.Menu class="session-name ghost small">
    view label() { "Session {session + 1}" <Icon name={icons.chevron_down}/> }
    if @is_served {
      <menus.MenuItem on.click={plan_edits.reopen(session)}>
        <Icon name={icons.lock_open}/>"Reopen"
      </menus.MenuItem>
      <p class="menu-hint">"To mark someone as absent, click one of their servings."</p>
    } else {
      <OpenSessionItems session={session}/>
    }
  </menus.Menu>
  <div class="order">
    for position in 0..study.setup.positions { <small>{ordinal(position)}</small> }
  </div>
}

view OpenSessionItems(session: Int) {
  live slots = study.setup.slots().filter(slot => slot.session == session)

  <menus.MenuItem on.click={plan_edits.set_pinned(@slots, true)}>
    <Icon name={icons.pin}/>"Pin the whole session"
  </menus.MenuItem>
  <menus.MenuItem on.click={plan_edits.set_pinned(@slots, false)}>
    <Icon name={icons.pin_off}/>"Unpin the whole session"
  </menus.MenuItem>
  <menus.MenuItem on.click={plan_edits.clear_unpinned(@slots)}>
    <Icon name={icons.eraser}/>"Clear all that isn't pinned"
  </menus.MenuItem>
  if study.plan.has_serving_in(session) {
    <hr/>
    <menus.MenuItem on.click={plan_edits.mark_served(session)}>
      <Icon name={icons.lock}/>"Mark as served"
    </menus.MenuItem>
  }
}
