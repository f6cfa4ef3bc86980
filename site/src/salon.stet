// The hairstyle that's being worked on, and the tools that change it.
import storage
import extra/undo
import widgets/toasts
import ./floor
import ./geometry { Point }
import ./hair { Hair }
import ./haircut { clippings_of, cut_along }
import ./ideas { Idea }
import ./playground
import ./stroke { Stroke }
import ./style { Dye, Mistake, Skin, Style, TieKind }
import ./tools { Tool, add_tie, remove_at, without_empty_ties }

// What a gesture will do when it ends. A cut has every place that the pointer has been, with no
// limit such as a lock has. The other tools only go by where it's let go.
type Work = draw(Stroke) | cut(List<Point>) | tie(TieKind) | remove

// A gesture that's under way, and the pointer that's making it. Other pointers are ignored.
data Gesture { pointer: Int, work: Work }

// Undo starts afresh when another tab changes the style, so that it can't erase that tab's work.
live saved = storage.slot("style", Style {}, on.outside_change: @history.clear())
pub live current = @saved.value

pub var tool = Tool.draw
pub var dye = Dye.brown
var gesture: Gesture? = none
pub var history = undo.History<Style>.new()

live drawing: Stroke? = if @gesture?.work is some(:draw(stroke)) { stroke } else { none }

pub live line_under_way: List<Point> = match @gesture?.work {
  some(:draw(stroke)) => stroke.path
  some(:cut(line)) => line
  some(:tie(_) | :remove) | none => []
}

// The style with the lock that's being drawn, so that the hair grows under the pointer.
pub live shown = preview(@current, @drawing, @dye)
pub live grown = Hair.grow(@shown)

fn preview(base: Style, under_way: Stroke?, color: Dye) -> Style {
  line = under_way else return base
  base.with_lock(line.to_lock(color)) catch _ { base }
}

pub fn press(pointer: Int, at: Point) {
  if @gesture is some(gesture) and gesture.pointer != pointer { return }
  work: Work = match @tool {
    :draw => :draw(Stroke(at))
    :cut => :cut([at])
    :tie => :tie(:ponytail)
    :braid => :tie(:braid)
    :remove => :remove
  }

  @gesture = Gesture { pointer, work }
}

pub fn drag(pointer: Int, to: Point) {
  if edit @gesture is some(gesture) and gesture.pointer == pointer {
    match edit gesture.work {
      :draw(stroke) => stroke.extend(to)
      :cut(line) => line.push(to)
      :tie(_) | :remove => {}
    }
  }
}

pub fn release(pointer: Int, at: Point) {
  ended = end_gesture(pointer) else return
  finish(ended.work, at) catch mistake { explain(mistake) }
}

// The browser has taken a pointer back, as it does a palm that rests on the screen.
pub fn interrupt(pointer: Int) { _ = end_gesture(pointer) }

fn end_gesture(pointer: Int) -> Gesture? {
  if @gesture?.pointer != pointer { return none }
  @gesture.take()
}

// `at` is where the pointer was let go.
fn finish(work: Work, at: Point) {
  match work {
    :draw(stroke) => add_lock(stroke)
    :cut(line) => cut_hair(line)
    :tie(kind) => restyle(add_tie(@current, at, kind))
    :remove => restyle(remove_at(@current, at))
  }
}

fn add_lock(stroke: Stroke) {
  lock = stroke.to_lock(@dye) catch mistake {
    // Long hair can hang in front of the slide and the railing, so they only get a line that
    // turns out not to be a lock.
    if mistake == :off_scalp and playground.play_with(stroke.path[0]) { return }
    fail mistake
  }

  restyle(@current.with_lock(lock))
}

fn cut_hair(line: [Point]) {
  shorn = cut_along(@current, @grown, line)
  floor.scatter(clippings_of(@current, @grown, line))
  restyle(shorn)
}

pub fn cancel_gesture() { @gesture = none }

pub fn choose_tool(chosen: Tool) {
  cancel_gesture()
  @tool = chosen
}

pub fn choose_dye(chosen: Dye) {
  choose_tool(:draw)
  @dye = chosen
}

pub fn dye_all() { restyle(@current.dyed(@dye)) }
pub fn choose_skin(skin: Skin) { restyle(Style { ..@current, skin }) }
pub fn try_idea(idea: Idea) { restyle(idea.style(@current.skin)) }
pub fn start_over() { restyle(Style { skin: @current.skin, is_flipped: false }) }

pub fn flip() {
  cancel_gesture()
  restyle(@current.flipped())
}

pub fn go_back() { retrace(:back) }
pub fn go_forward() { retrace(:forward) }

type Direction = back | forward

fn retrace(direction: Direction) {
  if is_locked() { return }
  cancel_gesture()
  var restored = copy @current
  has_moved = match direction {
    :back => @history.undo(edit restored)
    :forward => @history.redo(edit restored)
  }

  if has_moved { save(restored) }
}

fn restyle(changed: Style) {
  if is_locked() or changed == @current { return }
  @history.record(@current)
  save(without_empty_ties(changed))
}

fn is_locked() -> Bool { not playground.child.is_settled() }

fn save(changed: Style) {
  // No handler can change the style during a trip, or while the hair has static.
  proved require playground.child.activity == :standing and playground.child.trips == 0

  @saved.set(changed)
}

fn explain(mistake: Mistake) { toasts.show(mistake.advice, duration: 4s) }
