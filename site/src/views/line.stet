// A diagram of the line, which shows where the train is and turns the window to any village.
import widgets/tabs
import ../attention
import ../game
import ../pictures/train { Train }
import ../rules/timetable { day_on, full_date_on }
import ../rules/valley { Station }
import ./window { VanWindow }

pub view LineAndWindow() {
  <div class="line">
    <p class="date">
      <strong>{day_on(game.week.leg)}</strong> " {full_date_on(game.week.season(), game.week.leg)}"
    </p>
    <tabs.Tabs
      id="line"
      aria-label="Villages"
      items={Station.all}
      selected={attention.village}
      on.select={attention.look_at(value)}
    >
      view label(station) {
        if station == game.week.station() { <span class="train"><Train/></span> }
        {station.label}
      }
    </tabs.Tabs>
  </div>
  <tabs.Panel id="line" class="outlook"><VanWindow station={attention.village}/></tabs.Panel>
}
