// A person's house, drawn with its doorstep at the origin.
import ../rules/people { Door, Person }

type Build = cottage | gabled | townhouse

table build_of(person: Person) -> Build {
  :pike or :loam or :mudd or :winnie or :samuel or :rudd          => :cottage
  :dora or :finch or :gale or :bunce or :edith or :sprat or :fell => :gabled
  :josiah or :crake or :blount or :bellini or :constance          => :townhouse
}

table paint(door: Door) -> Literal {
  :red    => "#c8281e"
  :green  => "#1f8a3e"
  :blue   => "#2563c9"
  :yellow => "#f7c915"
  :black  => "#17151a"
}

const walls: [Literal; _] = ["#f3e7cb", "#d9a583", "#e9d3a4", "#cfc6b4", "#ecc9b8"]

pub view HousePicture(person: Person, is_snowy: Bool) {
  <svg viewBox="-56 -150 112 154" aria-hidden="true">
    <ellipse class="shadow" rx="54" ry="4"/>
    <g fill={walls[Int(person) % walls.size]}>
      match build_of(person) {
        :cottage => <Cottage/>
        :gabled => <Gabled/>
        :townhouse => <Townhouse/>
      }
    </g>
    if is_snowy { <RoofSnow build={build_of(person)}/> }
    <path class="door" fill={paint(person.door)} d="M-11 0v-28a11 9 0 0 1 22 0V0z"/>
    <circle class="knob" cx="6" cy="-16" r="1.6"/>
    <path
      class="shrub"
      d="M{if person.plot % 2 == 0 { -54 } else { 28 }} 1q-2-14 8-13q6-8 12 1q8 2 6 12z"
    />
  </svg>
}

view RoofSnow(build: Build) {
  match build {
    :cottage => <path
      class="snow"
      d="M-52-58q4-22 17-32h70q13 10 17 32q-8 6-16-1q-10 8-20-1q-14 6-28-1q-12 9-24 2q-8 6-16 1z"
    />
    :gabled => <path
      class="snow"
      d="M-51-62L0-117l51 55q-7 3-11-6q-9 0-13-13q-9-1-12-12L0-107l-15 14q-3 11-12 12q-4 13-13 13q-4 9-11 6z"
    />
    :townhouse => <path
      class="snow"
      d="M-46-98l14-23h64l14 23q-8 4-14-3q-10 7-20-1q-12 7-24 0q-10 8-20 1q-6 7-14 3z"
    />
  }
}

view Cottage() {
  <Chimney x={20} y={-98}/>
  <rect x="-45" y="-52" width="90" height="52"/>
  <path class="thatch" d="M-52-45q2-30 18-42h68q16 12 18 42q-26 2-36-2q-16-8-32 0q-10 4-36 2z"/>
  <path class="ridge" d="M-36-78l9 5l9-5l9 5l9-5l9 5l9-5l9 5l9-5"/>
  <Casement x={-28} y={-27}/>
  <Casement x={28} y={-27}/>
}

view Gabled() {
  <Chimney x={-30} y={-108}/>
  <path d="M-41 0v-66L0-108l41 42V0z"/>
  <path class="eaves" d="M-46-62L0-109l46 47"/>
  <Casement x={0} y={-70}/>
  <Casement x={-26} y={-32}/>
  <Casement x={26} y={-32}/>
}

view Townhouse() {
  <Chimney x={16} y={-130}/>
  <rect x="-40" y="-96" width="80" height="96"/>
  <path class="slates" d="M-45-94l14-24h62l14 24z"/>
  for x in [-25, 0, 25] { <Casement x={x} y={-71}/> }
  <Casement x={-26} y={-30}/>
  <Casement x={26} y={-30}/>
}

view Chimney(x: Int, y: Int) {
  <circle class="smoke" cx={x + 5} cy={y - 4} r="5"/>
  <rect class="brick" x={x} y={y} width="11" height="34"/>
}

view Casement(x: Int, y: Int) {
  <path class="casement" d="M{x - 7} {y - 9}h14v18h-14zm7 0v18m-7-9h14"/>
}
