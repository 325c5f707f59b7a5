// Small round portraits, put together from a hat, a head of hair and a coat.
import ../rules/people { Person, has_mark }

type Hat = bare | bald | bun | plaits | bonnet | mob_cap | boater | brimmed | bowler | peaked
type Feature = plain | spectacles | moustache | beard
type Looks { hat: Hat, feature: Feature, hair: Literal, coat: Literal }

fn looks(hat: Hat, feature: Feature, hair: Literal, coat: Literal) -> Looks {
  Looks { hat, feature, hair, coat }
}

table looks_of(person: Person) -> Looks {
  :pike      => looks(:bonnet, :plain, "#8d7b6b", "#3b3540")
  :josiah    => looks(:bald, :beard, "#c0703a", "#a89a7c")
  :dora      => looks(:boater, :plain, "#7a4526", "#3f7a5a")
  :samuel    => looks(:bare, :beard, "#9c4f24", "#4a3628")
  :loam      => looks(:brimmed, :plain, "#c9c2b6", "#4a4050")
  :finch     => looks(:peaked, :spectacles, "#8a6a48", "#2f4a3e")
  :gale      => looks(:bald, :spectacles, "#f4f0e8", "#26242b")
  :mudd      => looks(:bowler, :beard, "#6a655e", "#54482f")
  :bunce     => looks(:mob_cap, :plain, "#3a2a22", "#b5574a")
  :crake     => looks(:brimmed, :spectacles, "#5a3a28", "#8a6a3a")
  :blount    => looks(:bald, :moustache, "#fbf8f0", "#a5302a")
  :winnie    => looks(:plaits, :plain, "#c8622a", "#4a70a8")
  :edith     => looks(:brimmed, :plain, "#5c3d2a", "#7c3f6a")
  :rudd      => looks(:peaked, :beard, "#f0ece2", "#27386b")
  :sprat     => looks(:bun, :spectacles, "#2e2626", "#35505c")
  :bellini   => looks(:bare, :moustache, "#221c1c", "#7a3030")
  :constance => looks(:bun, :plain, "#5c3d2a", "#3d6f80")
  :fell      => looks(:peaked, :moustache, "#3d3028", "#222c44")
}

table Placing | drop: Int | words: Literal {
  high        | -15       | "high in the frame"
  middle      | 0         | "in the middle of the frame"
  low         | 13        | "low in the frame"
}

// Mr. Bellini took every picture without once moving his tripod.
fn placing_of(person: Person) -> Placing {
  if has_mark(person, :tall) { :high } else if person is :edith | :winnie { :low } else { :middle }
}

// A screen reader skips a portrait, unless it's described.
pub view Portrait(person: Person, is_described: Bool = false) {
  live placing = placing_of(person)

  <Sitter
    looks={looks_of(person)}
    drop={@placing.drop}
    description={if is_described { "{person.short_name()} sits {@placing.words}" } else { none }}
  />
}

pub view GuardPortrait() {
  <Sitter looks={looks(:peaked, :moustache, "#9a938a", "#5c2622")} drop={0}/>
}

view Sitter(looks: Looks, drop: Int, description: Text? = none) {
  <svg
    viewBox="-32 -32 64 64"
    role="img"
    aria-label={description}
    aria-hidden={description is none}
  >
    <g transform="translate(0 {drop})">
      <path fill={looks.coat} d="M-27 50V34q2-14 27-16q25 2 27 16v16z"/>
      <path class="linen" d="M-6 12H6l2 8l-8 12l-8-12z"/>
      <ellipse fill={looks.hair} cy="-3" rx="15.5" ry="10"/>
      <ellipse class="skin" rx="12.5" ry="15.5"/>
      for x in [-5, 5] {
        <circle class="cheek" cx={x * 8 / 5} cy="5" r="3"/>
        <circle class="dark" cx={x} r="1.4"/>
      }
      <g fill={looks.hair}>
        <FeatureShape feature={looks.feature}/>
        <path class="stroke" d="M0 1l1.5 4H-1M-3 10q3 1.6 6 0"/>
        if looks.hat != :bald { <path d="M-14-2q-1-16 14-16T14-2Q6-5 0-11Q-6-5-14-2z"/> }
        <HatShape hat={looks.hat} cloth={looks.coat}/>
      </g>
    </g>
  </svg>
}

view FeatureShape(feature: Feature) {
  match feature {
    :plain => {}
    :spectacles => for x in [-5, 5] { <circle class="stroke" cx={x} r="4.4"/> }
    :moustache => <path d="M0 5q7-1 9 2q3 1 5-1q-2 7-14 2.5Q-12 13-14 6q2 2 5 1q2-3 9-2z"/>
    :beard => <path d="M-13 1q4 8 13 5q9 3 13-5q3 22-13 24q-16-2-13-24z"/>
  }
}

view HatShape(hat: Hat, cloth: Literal) {
  match hat {
    :bare | :bald => {}
    :bun => <circle cy="-20" r="7"/>
    :plaits => <path d="M-12 0q-10 4-11 18q9-2 12-12zM12 0q10 4 11 18q-9-2-12-12z"/>
    :bonnet => <path
      fill={cloth}
      d="M-8 16Q-24 2-17-15Q0-32 17-15Q24 2 8 16Q22-13 0-14Q-22-13-8 16z"
    />
    :mob_cap => <path class="linen" d="M-18-6l3-6q-4-14 15-14t15 14l3 6Q0-16-18-6z"/>
    :boater => {
      <path class="straw" d="M-22-9v-3h9v-11h26v11h9v3z"/>
      <path fill={cloth} d="M-13-16h26v4h-26z"/>
    }
    :brimmed => {
      <path fill={cloth} d="M-27-7q4-7 14-8q1-11 13-11t13 11q10 1 14 8Q0-12-27-7z"/>
      <circle class="straw" cx="9" cy="-17" r="4"/>
    }
    :bowler => <path class="dark" d="M-19-8v-3h5q0-16 14-16t14 16h5v3z"/>
    :peaked => {
      <path fill={cloth} d="M-14-9l-3-10q17-9 34 0l-3 10z"/>
      <path class="dark" d="M-15-10h30q-2 5-15 5t-15-5z"/>
      <circle class="straw" cy="-16" r="2.6"/>
    }
  }
}
