// The news that comes aboard after each station.
import widgets/dialog
import ../duties
import ../game
import ../pictures/portraits { Portrait }
import ../rules/pouch { pouch }
import ../rules/threads { Thread }
import ../rules/timetable { day_on, station_on }
import ../words/sightings { sightings }
import ./thread { Cards, ThreadHeading }

pub view Pouch() {
  live threads = pouch(game.week)
  live leg_just_run = game.week.leg - 1

  <dialog.Dialog class="paper pouch" aria-label="The pouch" on.close={duties.close_pouch()}>
    <div class="news" role="region" aria-label="Postcards and notes" tabindex="0">
      <header tabindex="-1" autofocus>
        <p class="caption">"{day_on(@leg_just_run)}, past {station_on(@leg_just_run).label}"</p>
        <h2>
          if @threads.is_empty() { "No postcards this time" } else { "Postcards in the pouch" }
        </h2>
      </header>
      for thread in @threads {
        <News thread={thread} is_new={thread.latest.leg == @leg_just_run}/>
      }
      <NewNotes/>
    </div>
    <button class="primary onward" on.click={duties.close_pouch()}>
      if game.week.is_over() { "End of the line" } else { "On to {game.week.station().label}" }
    </button>
  </dialog.Dialog>
}

view News(thread: Thread, is_new: Bool) {
  <section>
    <h3><ThreadHeading thread={thread}/></h3>
    <Cards thread={thread} shows_letter={is_new}/>
  </section>
}

view NewNotes() {
  live seen = sightings.filter(it => it.season == game.week.season() and it.leg == game.week.leg)

  if @seen.is_empty() { return }
  <section>
    <h3 class="caption">"Noted as you passed"</h3>
    for i, sighting in @seen key i {
      <p class="sighting">
        <Portrait person={sighting.person}/>
        <span><b>"{sighting.person.full_name()}. "</b><i>{sighting.words}</i></span>
      </p>
    }
  </section>
}
