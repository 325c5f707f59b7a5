// How the week has left Miss Ward, Mr. Finch and the umbrella.
import ../rules/report { Ending }
import ./landmarks { Church, Lighthouse, SnowOn }
import ./landscape { Flakes }

type Setting = rainy_front | snowy_front | church | signal
type Pose = together | her_alone | apart | kneeling | him_alone
data Scene { setting: Setting, pose: Pose, words: Literal }

fn scene(setting: Setting, pose: Pose, words: Literal) -> Scene { Scene { setting, pose, words } }

table scene_for(ending: Ending) -> Scene {
  :engaged                              => scene(:rainy_front, :together, "Miss Ward and Mr. Finch under one umbrella")
  :proposal_astray or :still_meaning_to => scene(:rainy_front, :her_alone, "Miss Ward alone in the rain")
  :married                              => scene(:church, :together, "Bride and groom outside the church, under one umbrella")
  :wedding_put_off                      => scene(:church, :apart, "Miss Ward and Mr. Finch waiting outside a dark church")
  :heard_at_last                        => scene(:snowy_front, :together, "Miss Ward and Mr. Finch under one umbrella in the snow")
  :still_unheard                        => scene(:snowy_front, :her_alone, "Miss Ward alone in the snow")
  :he_said_yes                          => scene(:signal, :kneeling, "Miss Ward on one knee before Mr. Finch, under a green signal")
  :leap_year_lost                       => scene(:signal, :him_alone, "Mr. Finch alone with the umbrella, under a red signal")
}

pub view Finale(ending: Ending) {
  live shown = scene_for(ending)
  live is_happy = @shown.pose is :together | :kneeling
  live is_snowy = @shown.setting != :rainy_front

  <svg viewBox="0 0 1000 300" role="img" aria-label={@shown.words}>
    <linearGradient id="dusk" x2="0" y2="1">
      <stop offset="0" stop-color={if @is_happy { "#54508a" } else { "#444c62" }}/>
      <stop offset="0.7" stop-color={if @is_happy { "#f9b07a" } else { "#a9aeb4" }}/>
    </linearGradient>
    <rect width="1000" height="300" fill="url(#dusk)"/>
    if @is_happy { <circle cx="505" cy="178" r="118" fill="#ffe3a6"/> }
    match @shown.setting {
      :rainy_front | :snowy_front => <SeaFront/>
      :church => <Churchyard is_lit={@is_happy}/>
      :signal => <Signal is_clear={@is_happy}/>
    }
    if @is_snowy {
      <path class="drift" d="M0 266q250-8 500 0t500-2v36H0z"/>
      <Flakes/>
    } else {
      <g class="rain">
        for drop in 0..90 {
          <path d="M{drop * 373 % 1040} {drop * 97 % 300}l-3 14m3-314l-3 14"/>
        }
      </g>
    }
    <g class="figure" transform="translate(478 270)">
      if ending == :married {
        <path class="veil" d="M-8-194q-34 20-44 110q-6 50-30 84h50z"/>
      }
      <Couple pose={@shown.pose}/>
    </g>
  </svg>
}

view SeaFront() {
  <rect y="215" width="1000" height="85" fill="#66709a"/>
  <path class="glint" d="M420 224h170m-140 10h115m-90 10h60M120 230h80m520 6h60"/>
  <g transform="translate(850 272)"><Lighthouse/></g>
  <path class="figure" d="M0 268h1000v32H0z"/>
  <path class="railing" d="M0 236h760M0 252h760"/>
  for post in 0..10 { <path class="railing" d="M{40 + post * 80} 230v40"/> }
}

view Downs() {
  <path class="downs" d="M0 222q160-44 340-6t330 4t330-20v100H0z"/>
}

view Churchyard(is_lit: Bool) {
  <Downs/>
  <g transform="translate(250 270) scale(1.25)">
    <Church/>
    <SnowOn landmark={:church}/>
    if is_lit {
      for x in [-35, 8, 30] { <path class="lit" d="M{x} -14v-18q6-14 12 0v18z"/> }
    }
  </g>
}

// The arm drops when the line is clear.
view Signal(is_clear: Bool) {
  <Downs/>
  <g transform="translate(740 270)">
    <path class="figure" d="M-5 0v-214l5-16l5 16V0z"/>
    <path
      class="railing"
      d="M14 0l-4-170M34 0L24-170m-13 20h14m-13 30h15m-15 30h17m-16 30h18m-18 30h19"
    />
    <g transform="translate(0 -190) rotate({if is_clear { -40 } else { 0 }})">
      <path fill="#b2402f" d="M-84-9H8V9h-92z"/>
      <path fill="#f8f1de" d="M-70-9h10V9h-10z"/>
    </g>
    <circle
      class="lamp"
      cx="20"
      cy="-190"
      r="11"
      fill={if is_clear { "#4fe08a" } else { "#ff4a3a" }}
    />
  </g>
}

view Couple(pose: Pose) {
  match pose {
    :together => {
      <MissWard/>
      <MrFinch/>
      <path class="arm" d="M6-142l14 26l17-14M56-88L36-72L12-92"/>
      <path class="railing" d="M37-122l3-126"/>
      <path
        class="umbrella"
        d="M-42-198q82-86 162 4q-20-12-40-1q-20-12-41-1q-20-12-40-1q-20-12-41-1z"
      />
    }
    :her_alone => <MissWard/>
    :apart => {
      <MissWard/>
      <g transform="translate(110 0)"><MrFinch/><FurledUmbrella/></g>
    }
    :kneeling => {
      <MissWardKneeling/>
      <MrFinch/>
      <path class="arm" d="M0-86l18 16l16-4M56-88L46-70l-12-4"/>
      <path class="umbrella" d="M104-2l66-14q-24 20-66 14z"/>
      <path class="railing" d="M176-17L96 0q-8-2-4-9"/>
    }
    :him_alone => {
      <MrFinch/>
      <FurledUmbrella/>
    }
  }
}

view MissWard() {
  <path d="M-38 0q20-50 28-108l-7-36q2-8 12-10v-10H4v10q14 8 11 22l-7 24Q20-50 26 0z"/>
  <MissWardsHead/>
}

view MissWardKneeling() {
  <path d="M-66 0q40-14 52-54l-7-34q2-8 12-10v-10H0v10q14 8 11 22l-6 22q22 2 26 14L33 0z"/>
  <g transform="translate(-4 58)"><MissWardsHead/></g>
}

view MissWardsHead() {
  <ellipse cy="-173" rx="11" ry="13"/>
  <circle cx="-8" cy="-187" r="7"/>
  <path d="M9-177l6 7l-6 2z"/>
}

view MrFinch() {
  <path d="M42 0l9-5l-1-40h-5q-3-44 12-54h14q13 10 10 54h-5L74 0H62l3-5l-2-30l-3 35z"/>
  <circle cx="63" cy="-110" r="12"/>
  <path d="M44-124l10-1l2-8l24 8l-5 11zM53-116l-7 3l6 5z"/>
}

view FurledUmbrella() {
  <path class="arm" d="M56-88L46-70l-14 2"/>
  <path class="railing" d="M30 0v-70"/>
  <path class="umbrella" d="M30-6l-8-48h16z"/>
}
