// The country that goes by behind and in front of a village. Its colors follow the time of day.
import ../rules/valley { Station }

// The hills and the fence repeat every 1000 units, so that sliding them that far leaves no seam.
const repeats = [0, 1000]

pub view Distance(station: Station) {
  <svg class="layer" viewBox="0 0 1000 300" aria-hidden="true">
    <g class="sun"><circle r="46" opacity="0.25"/><circle r="27"/></g>
  </svg>
  <svg class="layer moving clouds" viewBox="0 0 2000 300" aria-hidden="true">
    for x in repeats {
      <Cloud x={x + 40} y={52}/>
      <Cloud x={x + 390} y={34}/>
      <Cloud x={x + 680} y={68}/>
    }
  </svg>
  <svg class="layer moving hills" viewBox="0 0 2000 300" aria-hidden="true">
    for x in repeats {
      <g transform="translate({x} 0)">
        if station == :wendmouth { <Sea/> } else { <Hills/> }
      </g>
    }
  </svg>
  <svg class="layer" viewBox="0 0 1000 300" aria-hidden="true">
    <path class="grass" d="M0 204q250-12 500-2t500-2v100H0z"/>
    <path class="lane" d="M0 228q250-4 500 0t500-1v13q-250 4-500 1T0 242z"/>
  </svg>
}

view Cloud(x: Int, y: Int) {
  <path class="cloud" d="M{x} {y}q4-14 24-12q10-18 34-10q16-6 26 8q26-2 32 14z"/>
}

view Hills() {
  <path class="far" d="M0 140q110-70 240-30t250-10t270 20t241 20v160H0z"/>
  <path class="near" d="M0 180q150-50 320-18t330-10t351 28v120H0z"/>
  for (x, y) in [(90, 158), (112, 155), (372, 168), (612, 160), (636, 154), (880, 152)] key x {
    <ellipse class="copse" cx={x} cy={y} rx="14" ry="10"/>
  }
}

view Sea() {
  <rect class="far" y="150" width="1001" height="150"/>
  <path
    class="glint"
    d="M30 162h70m60 14h50m110-18h90m-40 22h60m50-12h80m60 16h60m20-24h70m90 14h80"
  />
  for x in [365, 640] {
    <path class="boat" d="M{x} 160h30l-5 6h-21zm14-2v-28l-13 28zm2 0v-22l12 22z"/>
  }
}

pub view Lineside() {
  <svg class="layer moving lineside" viewBox="0 0 2000 300" aria-hidden="true">
    <path class="rails" d="M0 287h2000M0 295h2000"/>
    <path class="posts" d="M0 291h2000"/>
  </svg>
}

pub view Snowfall() {
  <svg class="layer" viewBox="0 0 1000 300" role="img" aria-label="Falling snow"><Flakes/></svg>
}

// Each flake is drawn again 300 units higher, so that sliding them that far leaves no seam.
pub view Flakes() {
  <g class="flakes">
    for flake in 0..70 {
      <path d="M{flake * 373 % 1000} {flake * flake * 37 % 300}v0.1m0-300v0.1"/>
    }
  </g>
}
