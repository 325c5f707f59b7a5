import ../game
import ../pictures/portraits { GuardPortrait }
import ../words/guard { advice }

pub view Guard() {
  <aside id="guard" class="guard" aria-label="The guard">
    <GuardPortrait/>
    <div>
      <h2 class="caption">"Mr. Noakes, the guard"</h2>
      <p role="status">{advice(game.week)}</p>
    </div>
  </aside>
}
