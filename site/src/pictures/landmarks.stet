// The landmarks that addresses go by. Each is drawn with the middle of its base at the origin.
import ../rules/valley { Landmark }

pub view LandmarkPicture(landmark: Landmark, is_snowy: Bool) {
  <svg viewBox="-70 -210 140 220" role="img" aria-label="The {landmark.name}">
    match landmark {
      :mill => <Mill/>
      :pond => <Pond/>
      :church => <Church/>
      :oak => if is_snowy { <BareOak/> } else { <Oak/> }
      :bandstand => <Bandstand/>
      :lighthouse => <Lighthouse/>
    }
    if is_snowy { <SnowOn landmark={landmark}/> }
  </svg>
}

pub view SnowOn(landmark: Landmark) {
  match landmark {
    :mill => <path
      class="snow"
      d="M-22-125q22-32 44 0q-11-2-14-8h-16q-3 6-14 8zM-44 2q14-12 34-3zM10 0q20-11 36 2z"
    />
    :pond => <path
      class="snow"
      d="M-54-76q2-42 32-44q38 0 41 44q-8-14-16-8q-8-16-20-8q-10-10-18 2q-12-4-19 14z"
    />
    :church => <path
      class="snow"
      d="M-8-62v-21h54l10 23q-8 5-14-2q-10 7-18-1q-10 8-18 1q-7 5-14 0zM-42-142l13-42l13 42q-7-6-13 0q-6-6-13 0z"
    />
    :oak => <path class="snow" d="M-46 2q20-16 46-8q26-8 48 8z"/>
    :bandstand => <path
      class="snow"
      d="M-46-80Q-14-94 0-124Q14-94 46-80q-14 1-22-7q-12 5-24-4q-12 9-24 4q-8 8-22 7z"
    />
    :lighthouse => <path
      class="snow"
      d="M-12-181L0-198l12 17q-12-5-24 0zM-50 1l11-17l19 2l-6 8zM24-13l16-3L52 1l-26-6z"
    />
  }
}

view Mill() {
  <path class="white" d="M-36 0l14-118h44L36 0z"/>
  <path class="shade" d="M14 0L9-118h13L36 0z"/>
  <path class="timber" d="M-27-116q27-46 54 0zM-8 0v-20a8 8 0 0 1 16 0V0zM-5-70h10v14H-5z"/>
  <path class="beam" d="M-42-38h84M-40-46h80M-40-46v8m20-8v8m20-8v8m20-8v8m20-8v8"/>
  <g transform="translate(0 -122)">
    <g class="sails">
      for angle in [25, 115, 205, 295] {
        <g transform="rotate({angle})">
          <rect class="canvas" y="-80" width="18" height="62"/>
          <path class="beam" d="M0 0v-80h18v62H0m0-15h18M0-49h18M0-65h18"/>
        </g>
      }
    </g>
    <circle class="red" r="5"/>
  </g>
}

view Pond() {
  <path class="timber" d="M-26-24q6-30-2-60h9q6 30 3 60z"/>
  <path
    class="willow"
    d="M-56-40q-8-76 34-78q48 0 42 76l-8-22l-5 18l-8-30l-7 14l-10-20l-10 28l-6-14l-8 26l-6-20z"
  />
  <ellipse class="bank" cy="-12" rx="60" ry="19"/>
  <ellipse class="water" cy="-12" rx="55" ry="15"/>
  <path class="reeds" d="M46-18l-3-24m7 25l2-30m2 32l6-22"/>
  for (x, y) in [(-22, -9), (14, -15)] key x {
    <g transform="translate({x} {y})">
      <g class="duck">
        <path class="white" d="M-11-6q6 2 12 0a4.5 4.5 0 1 1 6 0q2 8-8 8q-8 0-10-8z"/>
        <path class="gold" d="M8-11l6 2l-6 2z"/>
      </g>
    </g>
  }
}

pub view Church() {
  <path class="stone" d="M-50 0v-108h42v56h60V0z"/>
  <path class="shade" d="M-8 0v-52h8V0z"/>
  <path class="slate" d="M-54-106l25-76l25 76zM-8-50v-30h52l13 30z"/>
  <path class="beam" d="M-29-180v-20m-7 7h14"/>
  <circle class="white" cx="-29" cy="-86" r="10"/>
  <path class="beam" d="M-29-93v7h5"/>
  for x in [-35, 8, 30] { <path class="slate" d="M{x} -14v-18q6-14 12 0v18z"/> }
}

view Oak() {
  <circle class="russet" cx="-34" cy="-100" r="35"/>
  <circle class="russet" cx="36" cy="-104" r="34"/>
  <path
    class="timber"
    d="M-22 0q14-14 11-58l-22-34l6-4l22 26l4-36h8l3 38l20-26l6 4l-23 38Q10-12 24 0z"
  />
  <circle class="amber" cx="-20" cy="-130" r="38"/>
  <circle class="amber" cx="24" cy="-128" r="36"/>
  <circle class="gold" cx="-4" cy="-152" r="28"/>
  <circle class="gold" cx="-42" cy="-118" r="17"/>
  <path class="amber" d="M-44 0q8-7 18 0zM28 0q10-8 22 0z"/>
}

view BareOak() {
  <path class="timber" d="M-22 0q14-14 11-62h22Q10-12 24 0z"/>
  <path class="bough" d="M-5-58q-8-30-36-48M0-58q4-40-3-78M5-58q10-28 36-46"/>
  <path
    class="twig"
    d="M-41-106l-22-8m22 8l-8-30m8 30l10-36M-22-88l-34 2M-3-136l-16-28m16 28l4-38m-4 38l22-26M0-104l-20-20M0-98l24-32M41-104l24-10m-24 10l6-34M24-88l36 4"
  />
  <path
    class="rime"
    d="M-16-86q-10-15-25-25l-21-7M17-87q10-14 24-22l23-9M-36-90l-19 0M38-90l21 2M-6-145l-11-21M5-150l12-15"
  />
}

view Bandstand() {
  <path class="stone" d="M-50 0v-14H50V0z"/>
  <path
    class="ironwork"
    d="M-42-14v-62m28 62v-62m28 62v-62m28 62v-62M-42-32h84M-42-62q14-18 28 0q14-18 28 0q14-18 28 0"
  />
  <path class="red" d="M-56-74Q-14-90 0-122Q14-90 56-74z"/>
  <path class="white" d="M-32-74Q-8-92 0-122Q-4-92-11-74zM32-74Q8-92 0-122Q4-92 11-74z"/>
  <path class="beam" d="M0-120v-22"/>
  <path class="gold" d="M1-142l20 6l-20 6zM-6-16v-18l-6-14h22l-7 14v18z"/>
}

pub view Lighthouse() {
  <path class="light" d="M0-165l-190-24v48zl190-24v48z"/>
  <path class="white" d="M-26-6l11-144h30L26-6z"/>
  <path
    class="red"
    d="M-23.7-36l2.1-28h43.2l2.1 28zM-19.4-92l2.1-28h34.6l2.1 28zM-16-176L0-196l16 20z"
  />
  <path class="shade" d="M10-6L6-150h9L26-6z"/>
  <rect class="lamp" x="-11" y="-176" width="22" height="22"/>
  <path class="slate" d="M-21-155h42v7h-42zM-48 0l10-14l18 2l14-6l22 5l20-3L50 0z"/>
}
