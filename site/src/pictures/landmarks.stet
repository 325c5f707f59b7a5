// The landmarks that addresses go by. Each is drawn with the middle of its base at the origin.
import ../rules/valley { Landmark }

pub view LandmarkPicture(landmark: Landmark) {
  <svg viewBox="-70 -210 140 220" role="img" aria-label="The {landmark.name}">
    match landmark {
      :mill => <Mill/>
      :pond => <Pond/>
      :church => <Church/>
      :oak => <Oak/>
      :bandstand => <Bandstand/>
      :lighthouse => <Lighthouse/>
    }
  </svg>
}

view Mill() {
  <path class="white" d="M-36 0l14-118h44L36 0z"/>
  <path class="shade" d="M14 0L9-118h13L36 0z"/>
  <path class="timber" d="M-27-116q27-46 54 0zM-8 0v-20a8 8 0 0 1 16 0V0zM-5-70h10v14H-5z"/>
  <path class="beam" d="M-42-38h84M-40-46h80M-40-46v8m20-8v8m20-8v8m20-8v8m20-8v8"/>
  <g transform="translate(0 -122)">
    <g class="sails">
      for angle in [25, 115, 205, 295] {
        <g transform="rotate({angle})">
          <rect class="canvas" y="-80" width="18" height="62"/>
          <path class="beam" d="M0 0v-80h18v62H0m0-15h18M0-49h18M0-65h18"/>
        </g>
      }
    </g>
    <circle class="red" r="5"/>
  </g>
}

view Pond() {
  <path class="timber" d="M-26-24q6-30-2-60h9q6 30 3 60z"/>
  <path
    class="willow"
    d="M-56-40q-8-76 34-78q48 0 42 76l-8-22l-5 18l-8-30l-7 14l-10-20l-10 28l-6-14l-8 26l-6-20z"
  />
  <ellipse class="bank" cy="-12" rx="60" ry="19"/>
  <ellipse class="water" cy="-12" rx="55" ry="15"/>
  <path class="reeds" d="M46-18l-3-24m7 25l2-30m2 32l6-22"/>
  for (x, y) in [(-22, -9), (14, -15)] key x {
    <g transform="translate({x} {y})">
      <g class="duck">
        <path class="white" d="M-11-6q6 2 12 0a4.5 4.5 0 1 1 6 0q2 8-8 8q-8 0-10-8z"/>
        <path class="gold" d="M8-11l6 2l-6 2z"/>
      </g>
    </g>
  }
}

view Church() {
  <path class="stone" d="M-50 0v-108h42v56h60V0z"/>
  <path class="shade" d="M-8 0v-52h8V0z"/>
  <path class="slate" d="M-54-106l25-76l25 76zM-8-50v-30h52l13 30z"/>
  <path class="beam" d="M-29-180v-20m-7 7h14"/>
  <circle class="white" cx="-29" cy="-86" r="10"/>
  <path class="beam" d="M-29-93v7h5"/>
  for x in [-35, 8, 30] { <path class="slate" d="M{x} -14v-18q6-14 12 0v18z"/> }
}

view Oak() {
  <circle class="russet" cx="-34" cy="-100" r="35"/>
  <circle class="russet" cx="36" cy="-104" r="34"/>
  <path
    class="timber"
    d="M-22 0q14-14 11-58l-22-34l6-4l22 26l4-36h8l3 38l20-26l6 4l-23 38Q10-12 24 0z"
  />
  <circle class="amber" cx="-20" cy="-130" r="38"/>
  <circle class="amber" cx="24" cy="-128" r="36"/>
  <circle class="gold" cx="-4" cy="-152" r="28"/>
  <circle class="gold" cx="-42" cy="-118" r="17"/>
  <path class="amber" d="M-44 0q8-7 18 0zM28 0q10-8 22 0z"/>
}

view Bandstand() {
  <path class="stone" d="M-50 0v-14H50V0z"/>
  <path
    class="ironwork"
    d="M-42-14v-62m28 62v-62m28 62v-62m28 62v-62M-42-32h84M-42-62q14-18 28 0q14-18 28 0q14-18 28 0"
  />
  <path class="red" d="M-56-74Q-14-90 0-122Q14-90 56-74z"/>
  <path class="white" d="M-32-74Q-8-92 0-122Q-4-92-11-74zM32-74Q8-92 0-122Q4-92 11-74z"/>
  <path class="beam" d="M0-120v-22"/>
  <path class="gold" d="M1-142l20 6l-20 6zM-6-16v-18l-6-14h22l-7 14v18z"/>
}

pub view Lighthouse() {
  <path class="light" d="M0-165l-190-24v48zl190-24v48z"/>
  <path class="white" d="M-26-6l11-144h30L26-6z"/>
  <path
    class="red"
    d="M-23.7-36l2.1-28h43.2l2.1 28zM-19.4-92l2.1-28h34.6l2.1 28zM-16-176L0-196l16 20z"
  />
  <path class="shade" d="M10-6L6-150h9L26-6z"/>
  <rect class="lamp" x="-11" y="-176" width="22" height="22"/>
  <path class="slate" d="M-21-155h42v7h-42zM-48 0l10-14l18 2l14-6l22 5l20-3L50 0z"/>
}
