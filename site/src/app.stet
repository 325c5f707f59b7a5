// To the Tall Miss Ward: a week of sorting vaguely addressed letters on a mail train.
import ./views/desk { Desk }
import ./views/line { LineAndWindow }

view Page() {
  <div class="van light">
    <header><h1>"To the Tall Miss Ward"</h1></header>
    <main>
      <LineAndWindow/>
      <Desk/>
    </main>
  </div>
}
