// A stamp with the King's head on it, and the postmark that cancels it.
import ../rules/timetable { Leg, Season, date_on, full_date_on }

pub view Postage(town: Str, season: Season, leg: Leg) {
  live name = town.upper_ascii()

  <svg viewBox="0 0 170 100" role="img" aria-label="Postmarked {town}, {full_date_on(season, leg)}">
    <rect class="margin" x="100" y="6" width="63" height="77"/>
    <rect class="dye" x="105" y="11" width="53" height="67"/>
    <ellipse class="oval" cx="131.5" cy="42" rx="21" ry="25"/>
    <path
      class="king"
      d="M122 60l5-7q-6 1-7-5l1-4l-3-1l4-7q0-11 11-11q12 1 10 15q-1 6-5 9l4 11q-10 5-20 0zM112 71h39v3h-39z"
    />
    <g class="cancel" transform="translate(50 51) rotate(-9)">
      <circle r="46"/>
      <circle r="27"/>
      <path d="M48 8q9-6 18 0t18 0t18 0t14 0M46 19q9-6 18 0t18 0t18 0t14 0M40 30q9-6 18 0t18 0t18 0t18 0"/>
      <text y="-2">"{season.on_postmark} {date_on(season, leg)}"</text>
      <text y="13">"1908"</text>
      for i in 0..@name.size {
        <text class="town" y="-31" transform="rotate({angle_of(i, @name.size)})">
          "{Char(@name[i])}"
        </text>
      }
    </g>
  </svg>
}

// The town's letters are spread round the top of the ring, 22 degrees apart.
fn angle_of(position: Int, count: Int) -> Int { 22 * position - 11 * (count - 1) }
