// The choice of tool, and which tool hears the pointer on the card.
import ./arranging
import ./dragging
import ./drawing
import ./picking
import ./pointer
import ./work

pub type Tool = draw | pick | arrange

pub var chosen = Tool.draw

// An empty card has nothing to pick or arrange, and asks to be written on.
task draw_on_an_empty_card {
  run while work.is_blank

  @chosen = :draw
}

pub fn choose(tool: Tool) {
  if tool == @chosen { return }

  // Arrange never draws, so it ends a stroke that's under way.
  if tool == :arrange { drawing.cut_short() }
  dragging.abandon()
  arranging.clear()
  @chosen = tool
}

pub fn press(event: PointerEvent) {
  // If this pointer is already at work, then the page never heard it being lifted.
  interrupt(event)
  drawing.give_way_to_stylus(event)
  if drawing.is_drawing { return }
  match @chosen {
    :draw => drawing.press(event)
    :pick => picking.pick(event)
    :arrange => dragging.press(event)
  }
}

pub fn move(event: PointerEvent) {
  if not pointer.is_down(event) { return hover(event) }

  // A stroke that's under way goes on, even if Pick has been chosen since.
  match if drawing.is_drawn_by(event) { Tool.draw } else { @chosen } {
    :draw => drawing.follow(event)
    :pick => picking.pick(event)
    :arrange => dragging.follow(event)
  }
}

fn hover(event: PointerEvent) {
  if @chosen == :arrange { dragging.hover(event) }

  // A menu or another window can take the lift, so a pointer's work also ends when it's seen up.
  interrupt(event)
}

// The tool may have changed since the press, so both hear these. Each heeds only its own pointer.
pub fn lift(event: PointerEvent) {
  dragging.lift(event)
  drawing.lift(event)
}

pub fn interrupt(event: PointerEvent) {
  dragging.interrupt(event)
  drawing.interrupt(event)
}

// Gives up what the pointer is doing, or else the selection.
pub fn escape() {
  if not dragging.is_dragging { arranging.clear() }
  dragging.abandon()
  drawing.abandon()
}
