// The clerk's notes under each person's name, beginning with the village that's in the window.
import ../attention
import ../game
import ../rules/people { Person, residents }
import ../rules/valley { Station }
import ./name_link { NameLink }

pub view Notebook() {
  var first = attention.village

  // Choosing a name turns the window too, and that name has to stay where it is.
  task follow_window {
    run while attention.person is none
    restart on attention.village

    @first = attention.village
  }

  for station in Station.all.sorted_by(it => it != @first) {
    <h2 class="caption">{station.label}</h2>
    for person in residents(station) { <NotesOn person={person}/> }
  }
}

view NotesOn(person: Person) {
  live notes = game.notebook.filter(note => note.person == person)
  live jotting = game.jotting_on(person)

  if @notes.is_empty() and @jotting.is_blank() { return }
  <div id="notes-on-{person.name}" class="entry">
    <NameLink person={person} name={person.full_name()}/>
    <ul>
      for i, note in @notes key i {
        <li class.earlier={note.season != game.week.season()}>
          if note.season == game.week.season() and note.leg == game.week.leg and note.leg > 0 {
            <mark>{note.words}</mark>
          } else {
            {note.words}
          }
        </li>
      }
      if not @jotting.is_blank() { <li class="pencil">{@jotting}</li> }
    </ul>
  </div>
}
