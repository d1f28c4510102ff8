// Drawings of soup. art.css gives each soup its colors.
import ../rules/history { Place }
import ../rules/soup { Soup }

// A container, a pot or a bowl, to suit where the soup is.
pub view Vessel(soup: Soup, place: Place, portions: Int, number: Int) {
  if place == :stove {
    <PotArt soup={soup}/>
  } else {
    <TubArt soup={soup} place={place} portions={portions} number={number}/>
  }
}

// Bits of leaf, meat and pepper, as (x, y, radius).
const bits = [
  (17, 49, 2), (26, 53, 3), (39, 54, 2), (52, 53, 3), (62, 48, 2), (16, 38, 3), (63, 37, 3),
  (20, 28, 2), (34, 26, 2), (48, 27, 3), (60, 26, 2),
]

// It looks full at six portions, and shows a little soup even at one.
view TubArt(soup: Soup, place: Place, portions: Int, number: Int) {
  surface = 49 - 5 * min(portions, 6)
  inset = (surface - 14) / 9

  <svg class="art" data-soup={soup.name} viewBox="0 0 80 62" aria-hidden="true">
    <path class="plastic" d="M6 13h68l-5 42q-.6 5-6 5H17q-5.4 0-6-5z"/>
    <path class="soup" d="M{8 + inset} {surface}H{72 - inset}L67 54q-.5 4-5 4H18q-4.5 0-5-4z"/>
    <path class="oil" d="M{9 + inset} {surface + 1}H{71 - inset}"/>
    for at, (x, y, radius) in bits key at {
      if y - radius > surface + 1 {
        <circle class="bit" class.meat={radius == 3} cx={x} cy={y} r={radius}/>
      }
    }
    if place == :freezer {
      <path class="frost" d="M6 13h68l-5 42q-.6 5-6 5H17q-5.4 0-6-5z"/>
    }
    <rect class="lid" x="2" y="6" width="76" height="8" rx="3.5"/>
    if place == :freezer {
      <path class="ice" d="M8 14l3 8 3-8 2.5 5 2.5-5zM56 14l2.5 5 2.5-5 3.5 10 3.5-10z"/>
    }
    if place == :thawing {
      <path class="drip" d="M70 20q5 7 0 8-5-1 0-8zM9 30q5 7 0 8-5-1 0-8z"/>
    }
    <g transform="rotate(-4 40 39)">
      <path class="tape" d="M23 31h34l-1.5 4 1.5 4-1.5 4 1.5 4H23l1.5-4-1.5-4 1.5-4z"/>
      <text x="40" y="43.5">"#{number}"</text>
    </g>
  </svg>
}

pub view PotArt(soup: Soup) {
  <svg class="art" data-soup={soup.name} viewBox="0 0 80 62" aria-hidden="true">
    <path class="steam" d="M28 17q-4-4 0-7t0-8M40 15q-4-4 0-7t0-7M52 17q-4-4 0-7t0-8"/>
    <path class="handle" d="M11 33H6q-4 3 0 7h6M69 33h5q4 3 0 7h-6"/>
    <path class="metal" d="M10 26h60v22q0 12-14 12H24q-14 0-14-12z"/>
    <path class="shine" d="M17 38v9q0 5 4 7"/>
    <ellipse class="rim" cx="40" cy="26" rx="31" ry="8.5"/>
    <ellipse class="soup" cx="40" cy="26.5" rx="27.5" ry="6"/>
    <Surface y={26}/>
  </svg>
}

// An enamel bowl, which is empty if there's no soup.
pub view Bowl(soup: Soup?) {
  <svg class="art" data-soup={soup?.name} viewBox="0 14 80 46" aria-hidden="true">
    <path class="enamel" d="M6 26q2 22 22 28v4h24v-4q20-6 22-28z"/>
    <path class="band" d="M15 41q25 11 50 0"/>
    <ellipse class="enamel lip" cx="40" cy="26" rx="34" ry="10"/>
    if soup is not none {
      <ellipse class="soup" cx="40" cy="26.5" rx="30" ry="7.5"/>
      <Surface y={26}/>
    }
  </svg>
}

view Surface(y: Int) {
  <path class="oil" d="M20 {y + 2}q8 3 15 2M48 {y - 2}q6 0 11 2"/>
  <ellipse class="bit meat" cx="31" cy={y - 1} rx="4.5" ry="2.6"/>
  <ellipse class="bit meat" cx="47" cy={y + 2} rx="4" ry="2.4"/>
  for at, (x, dy) in [(22, -1), (39, -3), (39, 2), (56, 2)] key at {
    <ellipse class="bit" cx={x} cy={y + dy} rx="2" ry="1.2"/>
  }
}
