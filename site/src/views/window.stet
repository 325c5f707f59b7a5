// The view from the van's door, in which each house is a button.
import ../attention
import ../duties
import ../game
import ../pictures/houses { HousePicture }
import ../pictures/landmarks { LandmarkPicture }
import ../pictures/landscape { Distance, Lineside, Snowfall }
import ../pictures/sack { Sack }
import ../rules/people { Person, residents }
import ../rules/valley { Station }
import ./carrying

// How far across the view each plot is, in percent.
const plot_positions = [6.8, 29.2, 43.4, 56.6, 70.8, 93.2]

live is_snowy = game.week.season() == :christmas

pub view VanWindow(station: Station) {
  <div id="window" class="frame">
    <div
      class="scene scene-{station.name}"
      class.snowy={@is_snowy}
      class.flinging={duties.is_flinging}
    >
      <Distance station={station}/>
      if @is_snowy { <Snowfall/> }
      <div class="village" key={station}>
        <div class="landmark west">
          <LandmarkPicture landmark={station.west_end} is_snowy={@is_snowy}/>
        </div>
        <div class="landmark east">
          <LandmarkPicture landmark={station.east_end} is_snowy={@is_snowy}/>
        </div>
        for person in residents(station) { <House person={person}/> }
      </div>
      <Lineside/>
      if duties.is_flinging {
        <div class="flying">
          <Sack is_full={not game.week.letters_in(:bag(station)).is_empty()}/>
        </div>
      }
    </div>
  </div>
  <p class="swipe-hint">"Swipe to see the rest of the village"</p>
}

view House(person: Person) {
  live kept = game.week.letters_in(:house(person)).size

  <button
    id="house-{person.name}"
    class="plain house"
    class.aimed-at={carrying.target == person}
    style.left="{plot_positions[person.plot]}%"
    aria-label="{person.full_name()}, {person.whereabouts()}"
    aria-description="Has kept {@kept.with_noun("letter", "letters")}"
    aria-pressed={attention.person == person}
    on.click={attention.consider(person)}
  >
    <HousePicture person={person} is_snowy={@is_snowy}/>
    <span class="nameplate">{person.short_name()}</span>
    <span class="kept">
      for _letter in 0..@kept { <span class="kept-letter"></span> }
    </span>
  </button>
}
