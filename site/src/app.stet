// To the Tall Miss Ward: a week of sorting vaguely addressed letters on a mail train.
import widgets/dialog
import widgets/toasts
import widgets/tooltips
import ./duties
import ./views/bags { Bags }
import ./views/books { Books }
import ./views/desk { Desk }
import ./views/guard { Guard }
import ./views/line { LineAndWindow }
import ./views/pouch { Pouch }

view Page() {
  <div class="van light">
    <header><h1>"To the Tall Miss Ward"</h1></header>
    <Guard/>
    <main id="work" tabindex="-1" inert={duties.is_flinging}>
      <LineAndWindow/>
      <Desk/>
      <Bags/>
    </main>
    <Books/>
    if duties.is_pouch_open { <Pouch/> }
    <dialog.ConfirmDialog/>
    <toasts.ToastList/>
    <tooltips.Tooltips/>
  </div>
}
