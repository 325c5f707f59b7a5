// The clerk's instructions, which open on a first visit and whenever they're asked for.
import widgets/dialog
import ./envelope { Envelope }

pub view Welcome(on.close) {
  <dialog.Dialog class="paper" aria-label="Instructions" on.close={on.close()}>
    <header tabindex="-1" autofocus>
      <p class="caption">"The Wend Valley Travelling Post Office, 1908"</p>
      <h2>"Nobody here can address a letter"</h2>
    </header>
    <div class="specimen"><Envelope letter={:umbrella}/></div>
    <ol>
      <li>
        <b>"Work out who is meant. "</b>
        "You have the view from the van, a directory, the postmark and your notes."
      </li>
      <li>
        <b>"Choose a house, and fling the bag. "</b>
        "There are three stations a day until Friday, and the train waits for you."
      </li>
      <li>
        <b>"Or get it wrong. "</b>
        "A stranger may send a letter back or pass it on. But if it happens to fit their own affairs "
        "they'll answer it, and you get to read the postcards."
      </li>
    </ol>
    <button class="primary" on.click={on.close()}>"To the sorting desk"</button>
  </dialog.Dialog>
}
