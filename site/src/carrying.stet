// Dragging a sample from the rack, or a serving from its place, onto the board.
import browser
import extra/sortable/dragging
import ./analysis
import ./cursor { place_id }
import ./plan_edits
import ./setup { SampleId, Slot }
import ./study

pub type Source = rack(SampleId) | board(Slot)

var source: Source? = none
pub var target: Slot? = none

live drag = dragging.drag<Source>(
  on.lift: lift(value),
  on.follow: aim(),
  on.drop: put_down(),
  on.cancel: let_go(),
)

pub live pointer = @drag.pointer

pub live sample: SampleId? = match @source {
  some(:rack(id)) => id
  some(:board(slot)) => study.plan.sample_at(slot)
  none => none
}

pub fn begin(from: Source, event: PointerEvent) { @drag.begin(from, event.handle) }

fn lift(from: Source) {
  @source = from
  analysis.show_all()

  // Otherwise, letting go where the drag began would count as a click.
  @drag.capture_in(document.body)
  aim()
}

fn aim() {
  id = document.element_from_point(@pointer.x, @pointer.y)?.closest(".place")?.id else ""
  @target = copy study.setup.slots().first_where(slot => "{place_id(slot)}" == id)
}

fn put_down() {
  aim()
  if @source is some(from) and @target is some(to) {
    plan_edits.make_move(match from {
      :rack(id) => study.plan.move_to(to, id)
      :board(slot) => :swap(slot, to)
    })
  }

  let_go()
}

fn let_go() { (@source, @target) = (none, none) }

task cancel_on_escape {
  run while @source is not none

  await Window.wait_for_key("Escape")
  @drag.stop()
  let_go()
}
