// The books on the clerk's shelf, of which one is open at a time.
import widgets/tabs
import ./album { Album }
import ./directory { Directory }
import ./notebook { Notebook }

table Book  | label: Str {
  directory | "Directory"
  notes     | "Notes"
  postcards | "Postcards"
}

pub view Books() {
  var open = Book.directory

  <section class="books" aria-label="Books">
    <tabs.Tabs
      id="books"
      aria-label="Books"
      items={Book.all}
      selected={@open}
      on.select={@open = value}
    >
      view label(book) { {book.label} }
    </tabs.Tabs>
    <tabs.Panel id="books" class="page" key={@open}>
      match @open {
        :directory => <Directory/>
        :notes => <Notebook/>
        :postcards => <Album/>
      }
    </tabs.Panel>
  </section>
}
