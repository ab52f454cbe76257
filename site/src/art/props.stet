// The props' figures. Each fills a box that's 100 by 100.
import ../rules/staging { Figure }

pub view Prop(figure: Figure) {
  match figure {
    :lantern => <Lantern/>
    :sword => <Sword/>
    :umbrella => <Umbrella/>
    :letter => <Letter/>
    else => <Parcel/>
  }
}

view Lantern() {
  <path class="line" d="M39 20Q50-8 61 20M50 82v8"/>
  <ellipse cx="50" cy="51" rx="31" ry="30"/>
  <path
    class="fine"
    d="M29 30q21 6 42 0M21 40q29 7 58 0M19 51q31 7 62 0M22 62q28 7 56 0M29 72q21 6 42 0"
  />
  <path class="solid" d="M36 17h28v7h-28ZM38 78h24v6h-24ZM50 88l5 11h-10Z"/>
}

view Sword() {
  <path d="M45 70Q43 26 56 1Q58 30 55 70Z"/>
  <path class="fine" d="M51 68Q50 34 55 10"/>
  <path class="tone" d="M45 72h10v27h-10Z"/>
  <path class="fine" d="M45 76l10 6l-10 6l10 6M55 76l-10 6l10 6l-10 6"/>
  <ellipse class="solid" cx="50" cy="71" rx="13" ry="3"/>
}

view Umbrella() {
  <path class="solid" d="M49 3h2v95h-2Z"/>
  <path class="tone" d="M4 50Q22 18 50 9Q78 18 96 50Q50 64 4 50Z"/>
  <path class="fine" d="M50 9L20 53M50 9L40 56M50 9L60 56M50 9L80 53"/>
}

view Letter() {
  <path d="M26 8h48v84h-48Z"/>
  <path class="fine" d="M26 20h48M62 28v40M52 28v28M42 28v34"/>
  <circle class="solid" cx="38" cy="79" r="5"/>
}

view Parcel() {
  <path d="M50 30Q22 2 30 30ZM50 30Q78 2 70 30Z"/>
  <path class="tone" d="M16 86Q8 40 50 27Q92 40 84 86Q50 95 16 86Z"/>
  <path class="fine" d="M50 28Q34 48 28 80M50 28Q66 48 72 80"/>
  <circle cx="50" cy="28" r="6"/>
}
