// The page: a stage, with the controls beside it.
import widgets/toasts
import ./gallery { Gallery }
import ./keys
import ./panel { Playing, Styling }
import ./playground
import ./salon
import ./sound { SoundButton }
import ./stage { Stage }

// Every change to the style goes through `salon.save`, whose callers have to prove that it's
// allowed.
claim never uses Storage.set except [salon.save, gallery.hang, SoundButton]

live hint: Text = match playground.child.activity {
  :running | :climbing | :sitting => "Off to the ladder…"
  :sliding | :hopping | :landing => "Wheeee!"
  :reaching => "Careful…"
  :sparking | :settling => "Zap! The static runs away into the metal."
  :standing => if playground.child.trips == 0 {
    salon.tool.hint
  } else {
    remark(playground.child.trips)
  }
}

table remark(trips: Int) -> Str {
  1    => "Rubbing on the plastic made static. Go again!"
  2    => "The hairs all have the same charge, so they push apart."
  else => "What a look! Touch the railing for a portrait."
}

view Page() {
  <main class="light" on.keydown={keys.press(event)}>
    <header>
      <h1>"Hair After the Slide"</h1>
      <p>"Draw a few locks, go down the slide, and watch them stand up."</p>
      <SoundButton/>
    </header>
    <div class="stage">
      <Stage/>
      <p class="hint" role="status">{@hint}</p>
      <Tally/>
    </div>
    <aside>
      <Styling/>
      <Playing/>
    </aside>
    <Gallery/>
    <toasts.ToastList/>
  </main>
}

view Tally() {
  <ul class="tally" aria-label="The hair">
    <li>{salon.grown.guides.size.with_noun("lock", "locks")}</li>
    <li>{salon.grown.strands.size.with_noun("strand", "strands")}</li>
    if salon.grown.tied_count() > 0 { <li>"{salon.grown.tied_count()} tied"</li> }
    if not salon.grown.parting.is_empty() { <li>"parted"</li> }
  </ul>
}
