// The page: a stage, with the controls beside it.
import widgets/toasts
import ./panel { Styling }
import ./salon
import ./stage { Stage }

view Page() {
  <main class="light">
    <header>
      <h1>"Hair After the Slide"</h1>
      <p>"Draw a few locks, go down the slide, and watch them stand up."</p>
    </header>
    <div class="stage">
      <Stage/>
      <p class="hint" role="status">{salon.tool.hint}</p>
      <Tally/>
    </div>
    <aside>
      <Styling/>
    </aside>
    <toasts.ToastList/>
  </main>
}

view Tally() {
  <ul class="tally" aria-label="The hair">
    <li>{salon.grown.guides.size.with_noun("lock", "locks")}</li>
    <li>{salon.grown.strands.size.with_noun("strand", "strands")}</li>
    if salon.grown.tied_count() > 0 { <li>"{salon.grown.tied_count()} tied"</li> }
    if not salon.grown.parting.is_empty() { <li>"parted"</li> }
  </ul>
}
