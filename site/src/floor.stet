// The cut ends that are still falling.
import ./clipping { Clipping }

pub var clippings: List<Clipping> = []

// This only runs while they fall, so that a still picture isn't painted over and over.
pub var seconds = 0.0

pub fn scatter(take ends: List<Clipping>) {
  if not Window.matches_media("(prefers-reduced-motion: reduce)") { @clippings.append(ends) }
}

task fall {
  run while not @clippings.is_empty()

  var last_frame = await Window.next_frame()
  loop {
    now = await Window.next_frame()
    elapsed = (now - last_frame) / 1000.0
    last_frame = now
    @seconds += elapsed
    for edit clipping in @clippings { clipping.age += elapsed }
    @clippings.retain(clipping => not clipping.is_gone())
  }
}
