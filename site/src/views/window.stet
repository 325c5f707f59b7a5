// The view from the van's door, in which each house is a button.
import ../attention
import ../pictures/houses { HousePicture }
import ../pictures/landmarks { LandmarkPicture }
import ../pictures/landscape { Distance, Lineside }
import ../rules/people { Person, residents }
import ../rules/valley { Station }

// How far across the view each plot is, in percent.
const plot_positions = [6.8, 29.2, 43.4, 56.6, 70.8, 93.2]

pub view VanWindow(station: Station) {
  <div class="frame">
    <div class="scene scene-{station.name}">
      <Distance station={station}/>
      <div class="village" key={station}>
        <div class="landmark west"><LandmarkPicture landmark={station.west_end}/></div>
        <div class="landmark east"><LandmarkPicture landmark={station.east_end}/></div>
        for person in residents(station) { <House person={person}/> }
      </div>
      <Lineside/>
    </div>
  </div>
}

view House(person: Person) {
  <button
    id="house-{person.name}"
    class="plain house"
    style.left="{plot_positions[person.plot]}%"
    aria-label="{person.full_name()}, {person.whereabouts()}"
    aria-pressed={attention.person == person}
    on.click={attention.consider(person)}
  >
    <HousePicture person={person}/>
    <span class="nameplate">{person.short_name()}</span>
  </button>
}
