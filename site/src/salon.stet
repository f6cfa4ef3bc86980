// The hairstyle that's being worked on, and the tools that change it.
import storage
import extra/undo
import widgets/toasts
import ./floor
import ./geometry { Point }
import ./hair { Hair }
import ./haircut { clippings_of, cut_along }
import ./ideas { Idea }
import ./playground
import ./stroke { Stroke }
import ./style { Dye, Mistake, Skin, Style }
import ./tools { Tool, add_tie, remove_at, without_empty_ties }

// A stroke that's under way, and the pointer that's drawing it. Other pointers are ignored. A cut
// goes by `trail`, which has every place that the pointer has been, and has no limit as a lock
// does.
data Gesture { pointer: Int, stroke: Stroke, trail: List<Point> }

// Undo starts afresh when another tab changes the style, so that it can't erase that tab's work.
live saved = storage.slot("style", Style {}, on.outside_change: @history.clear())
pub live current = @saved.value

pub var tool = Tool.draw
pub var dye = Dye.brown
var gesture: Gesture? = none
pub var history = undo.History<Style>.new()

live drawing: Stroke? = if @tool == :draw { @gesture?.stroke } else { none }

pub live line_under_way: List<Point> = match @tool {
  :draw => @drawing?.path else []
  :cut => @gesture?.trail else []
  :tie | :braid | :remove => []
}

// The style with the lock that's being drawn, so that the hair grows under the pointer.
pub live shown = preview(@current, @drawing, @dye)
pub live grown = Hair.grow(@shown)

fn preview(base: Style, under_way: Stroke?, color: Dye) -> Style {
  line = under_way else return base
  base.with_lock(line.to_lock(color)) catch _ { base }
}

pub fn press(pointer: Int, at: Point) {
  if @gesture is some(gesture) and gesture.pointer != pointer { return }
  @gesture = Gesture { pointer, stroke: Stroke(at), trail: [at] }
}

pub fn drag(pointer: Int, to: Point) {
  if edit @gesture is some(gesture) and gesture.pointer == pointer {
    gesture.stroke.extend(to)
    gesture.trail.push(to)
  }
}

pub fn release(pointer: Int, at: Point) {
  ended = end_gesture(pointer) else return
  restyle(styled_by(ended, at)) catch mistake {
    // Long hair can hang in front of the slide and the railing, so they only get a line that
    // turns out not to be a lock.
    if mistake == :off_scalp and playground.play_with(ended.stroke.path[0]) { return }
    explain(mistake)
  }
}

// The browser has taken a pointer back, as it does a palm that rests on the screen.
pub fn interrupt(pointer: Int) { _ = end_gesture(pointer) }

fn end_gesture(pointer: Int) -> Gesture? {
  if @gesture?.pointer != pointer { return none }
  @gesture.take()
}

// `at` is where the pointer was let go.
fn styled_by(ended: Gesture, at: Point) -> Style {
  match @tool {
    :draw => @current.with_lock(ended.stroke.to_lock(@dye))
    :cut => {
      cut = cut_along(@current, ended.trail)
      floor.scatter(clippings_of(@current, @grown, ended.trail))
      cut
    }
    :tie => add_tie(@current, at, :ponytail)
    :braid => add_tie(@current, at, :braid)
    :remove => remove_at(@current, at)
  }
}

pub fn cancel_gesture() { @gesture = none }

pub fn choose_tool(chosen: Tool) {
  cancel_gesture()
  @tool = chosen
}

pub fn choose_dye(chosen: Dye) {
  choose_tool(:draw)
  @dye = chosen
}

pub fn dye_all() { restyle(@current.dyed(@dye)) }
pub fn choose_skin(skin: Skin) { restyle(Style { ..@current, skin }) }
pub fn try_idea(idea: Idea) { restyle(idea.style(@current.skin)) }
pub fn start_over() { restyle(Style { skin: @current.skin, is_flipped: false }) }

pub fn flip() {
  cancel_gesture()
  restyle(@current.flipped())
}

pub fn go_back() {
  if is_locked() { return }
  cancel_gesture()
  var restored = copy @current
  if @history.undo(edit restored) { save(restored) }
}

pub fn go_forward() {
  if is_locked() { return }
  cancel_gesture()
  var restored = copy @current
  if @history.redo(edit restored) { save(restored) }
}

fn restyle(changed: Style) {
  if is_locked() or changed == @current { return }
  @history.record(@current)
  save(without_empty_ties(changed))
}

fn is_locked() -> Bool { not playground.child.is_settled() }

fn save(changed: Style) {
  // No handler can change the style during a trip, or while the hair has static.
  proved require playground.child.activity == :standing and playground.child.trips == 0

  @saved.set(changed)
}

fn explain(mistake: Mistake) { toasts.show(mistake.advice, duration: 4s) }
