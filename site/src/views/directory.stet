// The printed directory of the valley.
import fields
import extra/data_table
import ../attention
import ../rules/people { Person }
import ./name_link { NameLink }

data Entry { person: Person, name: Text, occupation: Text, village: Text }
pub Entry is fields.Fields

fn entry_for(person: Person) -> Entry {
  Entry {
    person,
    name: "{person.surname}, {person.title.label} {person.forename}",
    occupation: person.occupation(),
    village: person.station.label,
  }
}

pub view Directory() {
  live columns = [
    data_table.column("name", "Name"),
    data_table.column("occupation", "Occupation"),
    data_table.column("village", "Village"),
  ]
  live table = data_table.table(Person.all.map(entry_for), entry => entry.name, @columns)

  <div class="directory">
    <data_table.Search table={@table} label="Search the directory"/>
    <data_table.Table table={@table} label="Directory of the Wend Valley" cards={false}>
      view cell(entry, field) {
        if field == "name" {
          <NameLink person={entry.person} name={entry.name}/>
        } else {
          {@table.cell_text(entry, field)}
        }
      }
    </data_table.Table>
  </div>
}
