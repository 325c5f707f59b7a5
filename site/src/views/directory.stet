// The printed directory of the valley.
import fields
import extra/data_table
import ../attention
import ../rules/people { Person }
import ./name_link { NameLink }

// The title in full is searched, but isn't printed.
data Entry { person: Person, name: Text, title_in_full: Text, occupation: Text, village: Text }
pub Entry is fields.Fields

fn entry_for(person: Person) -> Entry {
  Entry {
    person,
    name: "{person.surname}, {person.title.label} {person.forename}",
    title_in_full: person.title.in_full,
    occupation: person.occupation(),
    village: person.station.label,
  }
}

pub view Directory() {
  live columns = [
    data_table.column("name", "Name", also_shows: ["title_in_full"]),
    data_table.column("occupation", "Occupation"),
    data_table.column("village", "Village"),
  ]
  live entries = Person.all.sorted_by(person => (person.surname, person.forename)).map(entry_for)
  live table = data_table.table(@entries, entry => entry.name, @columns)

  <div class="directory">
    <data_table.Search table={@table} label="Search the directory"/>
    <data_table.Table table={@table} label="Directory of the Wend Valley" cards={false}>
      view cell(entry, field) {
        if field == "name" {
          <NameLink person={entry.person} name={entry.name}/>
        } else {
          {@table.cell_text(entry, field)}
        }
      }
    </data_table.Table>
  </div>
}
