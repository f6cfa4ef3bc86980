// The hairstyle that's being worked on, and the tools that change it.
import extra/undo
import widgets/toasts
import ./geometry { Point }
import ./hair { Hair }
import ./ideas { Idea }
import ./stroke { Stroke }
import ./style { Dye, Mistake, Skin, Style }

// A stroke that's under way, and the pointer that's drawing it. Other pointers are ignored.
pub data Gesture { pointer: Int, stroke: Stroke }

pub var current = Style {}
pub var dye = Dye.brown
pub var gesture: Gesture? = none
pub var history = undo.History<Style>.new()

// The style with the lock that's being drawn, so that the hair grows under the pointer.
pub live shown = preview(@current, @gesture, @dye)
pub live grown = Hair.grow(@shown)

fn preview(base: Style, under_way: Gesture?, color: Dye) -> Style {
  drawing = under_way else return base
  base.with_lock(drawing.stroke.to_lock(color)) catch _ { base }
}

pub fn press(pointer: Int, at: Point) {
  if @gesture is some(gesture) and gesture.pointer != pointer { return }
  @gesture = Gesture { pointer, stroke: Stroke(at) }
}

pub fn drag(pointer: Int, to: Point) {
  if edit @gesture is some(gesture) and gesture.pointer == pointer { gesture.stroke.extend(to) }
}

pub fn release(pointer: Int) {
  finished = @gesture else return
  if finished.pointer != pointer { return }
  cancel_gesture()
  restyle(@current.with_lock(finished.stroke.to_lock(@dye))) catch mistake { explain(mistake) }
}

pub fn cancel_gesture() { @gesture = none }

pub fn choose_dye(chosen: Dye) { @dye = chosen }
pub fn dye_all() { restyle(@current.dyed(@dye)) }
pub fn choose_skin(skin: Skin) { restyle(Style { ..@current, skin }) }
pub fn try_idea(idea: Idea) { restyle(idea.style(@current.skin)) }
pub fn start_over() { restyle(Style { skin: @current.skin }) }

pub fn go_back() {
  cancel_gesture()
  @history.undo(edit @current)
}

pub fn go_forward() {
  cancel_gesture()
  @history.redo(edit @current)
}

fn restyle(changed: Style) {
  if changed == @current { return }
  @history.record(@current)
  @current = changed
}

fn explain(mistake: Mistake) { toasts.show(mistake.advice, duration: 4s) }
