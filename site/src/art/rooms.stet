// The rooms' backdrops. Each fills a whole sketch, which is 320 by 240.
import ../rules/staging { Figure }

pub view Room(figure: Figure) {
  <g class="backdrop">
    match figure {
      :bridge => <Bridge/>
      :shrine => <Shrine/>
      :street => <Street/>
      else => <Interior/>
    }
  </g>
}

view Interior() {
  <path class="wash" d="M-2 30H322V180H-2Z"/>
  <path d="M8 44H128V180H8Z"/>
  <path
    class="fine"
    d="M28 44V160M48 44V160M88 44V160M108 44V160M8 67H128M8 90H128M8 113H128M8 136H128"
  />
  <path class="line" d="M68 44V180M8 160H128"/>
  <circle cx="266" cy="96" r="40"/>
  <path class="fine" d="M250 60V132M282 60V132M228 84H304M228 108H304"/>
  <path d="M160 52h30v82h-30Z"/>
  <path class="line" d="M169 68h12M175 62v18l-7 8M175 80l8 8M169 100h12v14h-12Z"/>
  <path class="tone" d="M-2 20H322V32H-2ZM136 32h9V180h-9Z"/>
  <path class="line" d="M-2 180H322"/>
  <path class="fine" d="M60 180L0 226M125 180L92 240M195 180L228 240M260 180L320 226M0 206H320"/>
}

view Bridge() {
  <circle cx="262" cy="42" r="21"/>
  <path class="wash" d="M-2 112L44 66L78 98L130 52L196 112L236 86L322 124V190H-2Z"/>
  <path class="fine" d="M6 0Q22 40 14 84M22 0Q40 30 34 62M40 0Q54 18 52 40M180 34h44M196 42h34"/>
  for x in [18, 86, 154, 222, 290] {
    <path class="tone" d="M{x} 190V122q-4-9 5-16q9 7 5 16V190Z"/>
  }
  <path d="M-2 138Q160 118 322 138v8Q160 126-2 146ZM-2 166Q160 146 322 166v5Q160 151-2 171Z"/>
  <path d="M-2 194Q160 172 322 194V242H-2Z"/>
  <path class="fine" d="M44 189L16 240M102 185L88 240M160 183V240M218 185L232 240M276 189L304 240"/>
}

view Shrine() {
  for x in [22, 298] {
    <path class="wash" d="M{x} 6l26 56h-12l24 52h-14l24 66h-96l24-66h-14l24-52h-12Z"/>
  }
  <path
    class="tone"
    d="M88 44h14l-3 140h-17ZM218 44h14l6 140h-17ZM70 66H250v10H70ZM154 44h12v22h-12Z"
  />
  <path class="solid" d="M52 22Q160 40 268 22L262 38Q160 52 58 38Z"/>
  <path d="M-2 180H322V242H-2Z"/>
  <path class="fine" d="M0 196H320M0 216H320M70 180v16M200 180v16M130 196v20M270 196v20M40 216v24"/>
}

view Street() {
  <path class="wash" d="M100 160V104h34V80h40v36h46v44Z"/>
  <path d="M-2 10L112 96V164L-2 216ZM322 10L208 96V164L322 216Z"/>
  <path class="tone" d="M-2 50L120 108L112 118L-2 72ZM322 50L200 108L208 118L322 72Z"/>
  <path class="fine" d="M30 86V200M62 98V186M90 110V174M290 86V200M258 98V186M230 110V174"/>
  <path class="fine" d="M40 20Q160 70 280 20M112 164H208M150 176l-8 16M176 200l10 26"/>
}
