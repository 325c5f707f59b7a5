// The clerk's copies of every postcard that has come through the van this week.
import ../game
import ../rules/postcards { threads }
import ./thread { Cards, ThreadHeading }

pub view Album() {
  live all = threads(game.week)

  if @all.is_empty() {
    <p>"None yet. Postcards have no envelopes, so you can hardly help reading the replies."</p>
  }
  for thread in @all {
    <details name="album">
      <summary><ThreadHeading thread={thread}/></summary>
      <Cards thread={thread} shows_letter={true}/>
    </details>
  }
}
