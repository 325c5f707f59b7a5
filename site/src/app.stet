import widgets/tabs
import ./rules/valley { Station }
import ./views/window { VanWindow }

var station = Station.sallow

view Page() {
  <main class="light">
    <h1>"To the Tall Miss Ward"</h1>
    <tabs.Tabs
      id="line"
      aria-label="Villages"
      items={Station.all}
      selected={@station}
      on.select={@station = value}
    >
      view label(stop) { {stop.label} }
    </tabs.Tabs>
    <tabs.Panel id="line"><VanWindow station={@station}/></tabs.Panel>
  </main>
}
