// The clerk's copies of every postcard that has come through the van this year, and of the stories
// that were found in earlier weeks.
import browser
import ../game
import ../rules/kept { kept_threads }
import ../rules/threads { Thread, threads }
import ../rules/week { Week }
import ./thread { Cards, ThreadHeading }

pub view Album() {
  live kept = kept_threads(game.year, game.stories_found)

  if game.year.october is some(october) {
    <h2 class="caption">"Christmas"</h2>
    <Threads week={game.week}/>
    <h2 class="caption">"October"</h2>
    <Threads week={october}/>
  } else {
    <Threads week={game.week}/>
  }
  if not @kept.is_empty() {
    <h2 class="caption">"From earlier weeks"</h2>
    for thread in @kept { <Entry thread={thread}/> }
  }
}

view Threads(week: Week) {
  live all = threads(week)

  if @all.is_empty() and week.is_over() {
    <p>"None came."</p>
  } else if @all.is_empty() {
    <p>"None yet. Postcards have no envelopes, so you can hardly help reading the replies."</p>
  }
  for thread in @all { <Entry thread={thread}/> }
}

view Entry(thread: Thread) {
  <details name="album">
    <summary on.click={show_start_of_open_entry()}><ThreadHeading thread={thread}/></summary>
    <Cards thread={thread} shows_letter={true}/>
  </details>
}

// An entry that opens closes the last one, which moves everything below that.
action show_start_of_open_entry() {
  restart if running

  // By then the browser has opened it, and hasn't yet painted it.
  _ = await Window.next_frame()

  // The title goes last, so that it wins if there isn't room for both.
  for part in [".letter", "summary"] {
    element = document.query_selector("details[name=album][open] {part}") else return
    element.scroll_into_view(block: :nearest)
  }
}
