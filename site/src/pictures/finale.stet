// The sea front at Wendmouth, in the rain, where Miss Ward waits with or without her umbrella.
import ./landmarks { Lighthouse }

pub view Finale(is_engaged: Bool) {
  <svg
    viewBox="0 0 1000 300"
    role="img"
    aria-label={
      if is_engaged {
        "Miss Ward and Mr. Finch under one umbrella"
      } else {
        "Miss Ward alone in the rain"
      }
    }
  >
    <linearGradient id="dusk" x2="0" y2="1">
      <stop offset="0" stop-color={if is_engaged { "#54508a" } else { "#444c62" }}/>
      <stop offset="0.7" stop-color={if is_engaged { "#f9b07a" } else { "#a9aeb4" }}/>
    </linearGradient>
    <rect width="1000" height="300" fill="url(#dusk)"/>
    if is_engaged { <circle cx="505" cy="178" r="118" fill="#ffe3a6"/> }
    <rect y="215" width="1000" height="85" fill="#66709a"/>
    <path class="glint" d="M420 224h170m-140 10h115m-90 10h60M120 230h80m520 6h60"/>
    <g transform="translate(850 272)"><Lighthouse/></g>
    <path class="figure" d="M0 268h1000v32H0z"/>
    <path class="railing" d="M0 236h760M0 252h760"/>
    for post in 0..10 { <path class="railing" d="M{40 + post * 80} 230v40"/> }
    <g class="rain">
      for drop in 0..90 {
        <path d="M{drop * 373 % 1040} {drop * 97 % 300}l-3 14m3-314l-3 14"/>
      }
    </g>
    <g class="figure" transform="translate(478 270)">
      <MissWard/>
      if is_engaged { <MrFinchAndUmbrella/> }
    </g>
  </svg>
}

view MissWard() {
  <path d="M-38 0q20-50 28-108l-7-36q2-8 12-10v-10H4v10q14 8 11 22l-7 24Q20-50 26 0z"/>
  <ellipse cy="-173" rx="11" ry="13"/>
  <circle cx="-8" cy="-187" r="7"/>
  <path d="M9-177l6 7l-6 2z"/>
}

view MrFinchAndUmbrella() {
  <path d="M42 0l9-5l-1-40h-5q-3-44 12-54h14q13 10 10 54h-5L74 0H62l3-5l-2-30l-3 35z"/>
  <circle cx="63" cy="-110" r="12"/>
  <path d="M44-124l10-1l2-8l24 8l-5 11zM53-116l-7 3l6 5z"/>
  <path class="arm" d="M6-142l14 26l17-14M56-88L36-72L12-92"/>
  <path class="railing" d="M37-122l3-126"/>
  <path fill="#8e2a26" d="M-42-198q82-86 162 4q-20-12-40-1q-20-12-41-1q-20-12-40-1q-20-12-41-1z"/>
}
