// The child's outing as it happens. The style can only be changed by saving it, so the claims here
// say that a trip or a touch leaves it as it was.
import widgets/toasts
import ./gallery
import ./geometry { Point }
import ./outing { Outing }
import ./park { is_on_railing, is_on_slide }
import ./portrait { Portrait }
import ./salon
import ./sound

// A hidden tab gets no frames, so a longer gap than this between two is cut short.
const longest_frame = 0.25

// This is long enough to finish any trip or touch.
const skip_seconds = 10.0

pub var child = Outing()

// This only runs while the hair is moving, so that a still picture isn't painted over and over.
pub var seconds = 0.0

pub fn slide() {
  claim never uses Storage.set

  if salon.current.locks.is_empty() {
    toasts.show("Draw some hair first, so there's something to stand up!")
    return
  }

  sound.wake()
  salon.cancel_gesture()
  @child.go_sliding()
}

pub fn touch_railing() {
  claim never uses Storage.set

  if @child.is_settled() { toasts.show("No static yet. Go down the slide first!") }
  @child.touch_railing()
}

// Returns false if neither the slide nor the railing is at this place.
pub fn play_with(at: Point) -> Bool {
  claim never uses Storage.set

  if is_on_slide(at) { slide() } else if is_on_railing(at) { touch_railing() }
  is_on_slide(at) or is_on_railing(at)
}

task play {
  run while not @child.is_settled()

  claim never uses Storage.set except [gallery.hang]

  var last_frame = await Window.next_frame()
  loop {
    now = await Window.next_frame()
    pass_time(min((now - last_frame) / 1000.0, longest_frame))
    last_frame = now
  }
}

fn pass_time(elapsed: F64) {
  (trips, activity) = (@child.trips, @child.activity)
  if Window.matches_media("(prefers-reduced-motion: reduce)") {
    @child.advance(skip_seconds)
  } else {
    @seconds += elapsed
    @child.advance(elapsed)
  }

  if @child.activity != activity { sound.announce(@child.activity) }
  if @child.trips < trips { gallery.hang(Portrait { style: salon.current, trips }) }
}
