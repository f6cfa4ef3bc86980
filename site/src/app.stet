import ./ideas { Idea }
import ./salon
import ./stage { Stage }

view Page() {
  <main class="light">
    <header><h1>"Hair After the Slide"</h1></header>
    <div class="stage"><Stage/></div>
    <aside>
      for idea in Idea.all {
        <button on.click={salon.try_idea(idea)}>{idea.label}</button>
      }
    </aside>
  </main>
}
