// A position's menu: the samples that could go there, and then the commands.
import browser
import icons { Icon }
import widgets/menus
import ./cursor { place_id }
import ./menu_letters { menu_letters }
import ./parts { Letter }
import ./plan_edits
import ./setup { Slot }
import ./study
import ./suggestions { Choice, choices }
import ./wording { refusal_text, signed, slot_name }

pub view PlaceMenu(slot: Slot, on.hand_over, on.close) {
  live offered = choices(study.plan, slot)

  <menus.ContextMenu
    anchor={:element("#{place_id(slot)}")}
    popup_label={slot_name(study.setup, slot)}
    popup_class="place-menu"
    on.close={on.close()}
  >
    <SampleList slot={slot} offered={@offered}/>
    match order_state(study.plan.is_away_at(slot), study.plan.is_served_at(slot)) {
      :open => {
        <PositionItems slot={slot} has_choices={not @offered.is_empty()}/>
        <hr/>
        <OrderItems slot={slot} on.hand_over={on.hand_over()}/>
      }
      :away => {
        <AwayNote slot={slot}/>
        <hr/>
        <UnmarkAwayItem slot={slot}/>
        <AwayFromAllItem slot={slot}/>
      }
      :served => {
        <ServedNote slot={slot}/>
        if study.plan.has_order(slot.panelist, slot.session) { <AbsenceItem slot={slot}/> }
      }
      :away_and_served => {
        <AwayNote slot={slot}/>
        <ServedNote slot={slot}/>
      }
    }
  </menus.ContextMenu>
}

type OrderState = open | away | served | away_and_served

table order_state(is_away: Bool, is_served: Bool) -> OrderState {
  false | false => :open
  true  | false => :away
  false | true  => :served
  true  | true  => :away_and_served
}

view SampleList(slot: Slot, offered: [Choice]) {
  live excluded = study.setup.samples.filter(it => study.setup.excludes(slot.panelist, it.id))
  live letters = menu_letters(slot)

  <div class="choices" on.mount={@letters.listen_around(element)}>
    if not offered.is_empty() { <p><span>"Best fit first"</span><span>"Imbalance"</span></p> }
    for choice in offered { <ChoiceItem slot={slot} choice={choice}/> }
    if not @excluded.is_empty() { <p>"Excluded: {@excluded.map(it => it.name).join(", ")}"</p> }
  </div>
}

view ChoiceItem(slot: Slot, choice: Choice) {
  <menus.MenuItem
    class="choice"
    data-sample={choice.sample}
    on.click={plan_edits.make_move(study.plan.move_to(slot, choice.sample))}
  >
    <Letter sample={choice.sample}/>
    <span>{study.setup.sample_name(choice.sample)}</span>
    if choice.is_swap {
      <small>"swap"</small>
    } else if choice.adds_repeat {
      <small>"repeat"</small>
    }
    <b class.success={choice.change < 0}>{signed(choice.change)}</b>
  </menus.MenuItem>
}

view PositionItems(slot: Slot, has_choices: Bool) {
  if study.plan.is_pinned(slot) {
    <menus.MenuItem on.click={plan_edits.set_pinned([slot], false)}>
      <Icon name={icons.pin_off}/>"Unpin"
    </menus.MenuItem>
  } else if study.plan.servings.has(slot) {
    <hr/>
    <menus.MenuItem on.click={cursor.hold(slot)}>
      <Icon name={icons.arrow_left_right}/>"Swap with another position"
    </menus.MenuItem>
    <menus.MenuItem on.click={plan_edits.set_pinned([slot], true)}>
      <Icon name={icons.pin}/>"Pin in place"
    </menus.MenuItem>
    <menus.MenuItem on.click={plan_edits.clear(slot)}>
      <Icon name={icons.eraser}/>"Clear"
    </menus.MenuItem>
  } else if not has_choices {
    <p>"No sample is left for this position."</p>
  }
}

fn name_at(slot: Slot) -> Text { study.setup.panelist_name(slot.panelist) }

view OrderItems(slot: Slot, on.hand_over) {
  // This comes first, since marking someone away would lose the codes.
  if study.plan.can_hand_over(slot.panelist, slot.session) {
    <menus.MenuItem on.click={on.hand_over()}>
      <Icon name={icons.users}/>"Hand this order to a stand-in"
    </menus.MenuItem>
  }
  <menus.MenuItem class="away-item" on.click={plan_edits.mark_away(slot.panelist, [slot.session])}>
    <Icon name={icons.calendar_x}/>"Mark {name_at(slot)} away from session {slot.session + 1}"
  </menus.MenuItem>
  <AwayFromAllItem slot={slot}/>
}

view AwayFromAllItem(slot: Slot) {
  live expected_at = List
    .filled_by(study.setup.sessions, session => Int(session))
    .filter(session => not study.plan.is_closed(Slot { ..slot, session }))

  if @expected_at.is_empty() { return }
  <menus.MenuItem
    class="away-item"
    on.click={plan_edits.mark_away(slot.panelist, copy @expected_at)}
  >
    <Icon name={icons.calendar_off}/>
    "Mark {name_at(slot)} away from every session that isn't served"
  </menus.MenuItem>
}

view UnmarkAwayItem(slot: Slot) {
  <menus.MenuItem class="away-item" on.click={plan_edits.unmark_away(slot.panelist, slot.session)}>
    <Icon name={icons.calendar_check}/>
    "Unmark {name_at(slot)} as away from session {slot.session + 1}"
  </menus.MenuItem>
}

view AbsenceItem(slot: Slot) {
  live is_absent = study.plan.is_absent(slot.panelist, slot.session)

  <menus.MenuItem on.click={plan_edits.set_absent(slot.panelist, slot.session, not @is_absent)}>
    if @is_absent {
      <Icon name={icons.user_check}/>"Unmark {name_at(slot)} as absent"
    } else {
      <Icon name={icons.user_x}/>"Mark {name_at(slot)} as absent"
    }
  </menus.MenuItem>
}

view AwayNote(slot: Slot) { <p>{refusal_text(study.setup, :away(slot))}</p> }

view ServedNote(slot: Slot) { <p>"Session {slot.session + 1} has been served."</p> }
