// One position on the board, and the menu that chooses what goes there.
import browser
import icons { Icon }
import widgets/menus
import ./analysis
import ./carrying
import ./editing { place_id }
import ./menu_letters { menu_letters }
import ./parts { Letter, PauseMark, hue }
import ./setup { Slot }
import ./stand_in_dialog { StandInDialog }
import ./study
import ./suggestions { Choice, choices }
import ./wording { refusal_text, signed, slot_name }

pub view Place(slot: Slot) {
  var is_choosing = false
  var is_handing_over = false
  live sample = study.plan.sample_at(slot)
  live name = @sample.map(id => study.setup.sample_name(id)) else "empty"
  live is_pinned = study.plan.is_pinned(slot)
  live is_served = study.plan.is_served_at(slot)
  live is_absent = not study.plan.is_counted(slot)
  live is_away = study.plan.is_away_at(slot)
  live is_closed = study.plan.is_closed(slot)
  live is_excluded = study.plan.is_excluded(slot)
  live notes = [
    (@is_pinned, ", pinned"),
    (@is_served, ", served"),
    (@is_absent, ", absent"),
    (@is_away, ", away"),
    (@is_excluded, ", excluded"),
  ]
    .filter(it => it.0)
    .map(it => it.1)
    .join("")

  <button
    id={place_id(slot)}
    class="place plain"
    class.vacant={@sample is none}
    class.served={@is_served}
    class.absent={@is_absent}
    class.away={@is_away}
    class.excluded={@is_excluded}
    class.dimmed={analysis.lit_slots is some(lit) and not lit.has(slot)}
    class.barred={
      carrying.sample is some(carried)
        and (@is_closed or study.setup.excludes(slot.panelist, carried))
    }
    class.targeted={carrying.target == slot or editing.held == slot}
    style.--hue={@sample.map(hue) else 0}
    title={@name}
    aria-label="{slot_name(study.setup, slot)}: {@name}{@notes}"
    aria-haspopup="menu"
    aria-expanded={@is_choosing}
    tabindex={if editing.cursor == slot { 0 } else { -1 }}
    on.focus={editing.note_focus(slot)}
    on.keydown={editing.press(slot, event)}
    on.pointerdown={if study.plan.is_movable(slot) { carrying.begin(:board(slot), event) }}
    on.click={if editing.held is none { @is_choosing = true } else { editing.swap_held_with(slot) }}
  >
    if @sample is some(sample) {
      <Letter sample={sample}/>
      <span class="name">{@name}</span>
      if study.plan.is_heavy_in(slot.session, sample) { <PauseMark/> }
      if @is_pinned { <span class="pin"><Icon name={icons.pin}/></span> }
      if @is_excluded {
        <span class="excluded-mark"><Icon name={icons.ban}/></span>
      }
    } else if @is_closed {
      "–"
    } else {
      "+"
    }
  </button>
  if @is_choosing {
    <PlaceMenu slot={slot} on.hand_over={@is_handing_over = true} on.close={@is_choosing = false}/>
  } else if @is_handing_over {
    <StandInDialog from={slot.panelist} session={slot.session} on.close={@is_handing_over = false}/>
  }
}

view PlaceMenu(slot: Slot, on.hand_over, on.close) {
  live offered = choices(study.plan, slot)
  live excluded = study.setup.samples.filter(it => study.setup.excludes(slot.panelist, it.id))
  live letters = menu_letters(slot)

  <menus.ContextMenu
    anchor={:element("#{place_id(slot)}")}
    popup_label={slot_name(study.setup, slot)}
    popup_class="place-menu"
    on.close={on.close()}
  >
    <div class="choices" on.mount={@letters.listen_around(element)}>
      if not @offered.is_empty() { <p><span>"Best fit first"</span><span>"Imbalance"</span></p> }
      for choice in @offered { <ChoiceItem slot={slot} choice={choice}/> }
      if not @excluded.is_empty() { <p>"Excluded: {@excluded.map(it => it.name).join(", ")}"</p> }
    </div>
    if study.plan.is_away_at(slot) { <p>{refusal_text(study.setup, :away(slot))}</p> }
    if study.plan.is_served_at(slot) {
      <p>"Session {slot.session + 1} has been served."</p>
      if study.plan.has_order(slot.panelist, slot.session) { <AbsenceItem slot={slot}/> }
    } else if study.plan.is_pinned(slot) {
      <menus.MenuItem on.click={editing.set_pinned([slot], false)}>
        <Icon name={icons.pin_off}/>"Unpin"
      </menus.MenuItem>
    } else if study.plan.servings.has(slot) {
      <hr/>
      <menus.MenuItem on.click={editing.hold(slot)}>
        <Icon name={icons.arrow_left_right}/>"Swap with another position"
      </menus.MenuItem>
      <menus.MenuItem on.click={editing.set_pinned([slot], true)}>
        <Icon name={icons.pin}/>"Pin in place"
      </menus.MenuItem>
      <menus.MenuItem on.click={editing.clear(slot)}>
        <Icon name={icons.eraser}/>"Clear"
      </menus.MenuItem>
    } else if @offered.is_empty() and not study.plan.is_away_at(slot) {
      <p>"No sample is left for this position."</p>
    }
    if not study.plan.is_served_at(slot) {
      <hr/>
      // This comes first, since marking someone away would lose the codes.
      if study.plan.can_hand_over(slot.panelist, slot.session) {
        <menus.MenuItem on.click={on.hand_over()}>
          <Icon name={icons.users}/>"Hand this order to a stand-in"
        </menus.MenuItem>
      }
      <AwayItems slot={slot}/>
    }
  </menus.ContextMenu>
}

view AbsenceItem(slot: Slot) {
  live is_absent = study.plan.is_absent(slot.panelist, slot.session)
  live name = study.setup.panelist_name(slot.panelist)

  fn toggle() {
    is_absent_now = not @is_absent
    study.change(plan => plan.set_absent(slot.panelist, slot.session, is_absent_now))
  }

  <menus.MenuItem on.click={toggle()}>
    if @is_absent {
      <Icon name={icons.user_check}/>"Unmark {@name} as absent"
    } else {
      <Icon name={icons.user_x}/>"Mark {@name} as absent"
    }
  </menus.MenuItem>
}

view AwayItems(slot: Slot) {
  live name = study.setup.panelist_name(slot.panelist)
  live expected_at = List
    .filled_by(study.setup.sessions, session => Int(session))
    .filter(session => not study.plan.is_closed(Slot { ..slot, session }))

  if study.plan.is_away_at(slot) {
    <menus.MenuItem
      class="away-item"
      on.click={study.change(it => it.set_away(slot.panelist, slot.session, false))}
    >
      <Icon name={icons.calendar_check}/>"Unmark {@name} as away from session {slot.session + 1}"
    </menus.MenuItem>
  } else {
    <menus.MenuItem class="away-item" on.click={editing.mark_away(slot.panelist, [slot.session])}>
      <Icon name={icons.calendar_x}/>"Mark {@name} away from session {slot.session + 1}"
    </menus.MenuItem>
  }
  if not @expected_at.is_empty() {
    <menus.MenuItem
      class="away-item"
      on.click={editing.mark_away(slot.panelist, copy @expected_at)}
    >
      <Icon name={icons.calendar_off}/>"Mark {@name} away from every session that isn't served"
    </menus.MenuItem>
  }
}

view ChoiceItem(slot: Slot, choice: Choice) {
  <menus.MenuItem
    class="choice"
    data-sample={choice.sample}
    on.click={editing.attempt(study.plan.move_to(slot, choice.sample))}
  >
    <Letter sample={choice.sample}/>
    <span>{study.setup.sample_name(choice.sample)}</span>
    if choice.is_swap {
      <small>"swap"</small>
    } else if choice.adds_repeat {
      <small>"repeat"</small>
    }
    <b class.success={choice.change < 0}>{signed(choice.change)}</b>
  </menus.MenuItem>
}
