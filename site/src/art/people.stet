// The characters' figures. Each stands in a box that's 100 wide and 156 tall.
import ../rules/staging { Figure }

pub view Person(figure: Figure) {
  <BackHair figure={figure}/>
  <Body is_dark={figure == :straw_hat or figure == :bob}/>
  <Face figure={figure}/>
  <FrontHair figure={figure}/>
}

view Body(is_dark: Bool) {
  <path class="tone" d="M36 106L29 148H47L50 124L53 148H71L64 106Z"/>
  <path class="fine" d="M41 112L37 146M59 112L63 146"/>
  <path d="M34 148q-7 7 1 7h10v-7ZM66 148q7 7-1 7h-10v-7Z"/>
  <circle cx="20" cy="114" r="5"/>
  <circle cx="80" cy="114" r="5"/>
  <g class.tone={is_dark}>
    <path d="M38 67Q26 70 22 83L12 108L31 114L39 90ZM62 67Q74 70 78 83L88 108L69 114L61 90Z"/>
    <path d="M37 67Q50 61 63 67L67 114H33Z"/>
  </g>
  <path class="line" d="M42 65L51 81M58 65L42 98"/>
  <path class="fine" d="M45 65L52 77M62 67L47 98M27 92l-4 12M73 92l4 12"/>
  <path class="solid" d="M34.3 98H65.7L66.3 106H33.7Z"/>
}

view Face(figure: Figure) {
  <path d="M28 40q-7 0-5 7t7 4ZM72 40q7 0 5 7t-7 4Z"/>
  <path d="M27 36Q27 13 50 13Q73 13 73 36Q74 52 63 61Q50 70 37 61Q26 52 27 36Z"/>
  match figure {
    :elder => <path class="line" d="M34 43q5 3 10 0M56 43q5 3 10 0"/>
    :straw_hat => <path class="solid" d="M33 41l13 4q-9 4-13-4ZM67 41l-13 4q9 4 13-4Z"/>
    else => <OpenEyes/>
  }
}

view OpenEyes() {
  for x in [40, 60] {
    <ellipse class="solid" cx={x} cy="46" rx="2.8" ry="4.2"/>
    <circle class="shine" cx={x - 1} cy="44.5" r="1.5"/>
  }
  <path class="line" d="M33 43q6-4 12-1M67 43q-6-4-12-1"/>
  <path class="fine" d="M46.5 58q3.5 2.5 7 0M50 51l-1 2"/>
}

view BackHair(figure: Figure) {
  match figure {
    :bob => <path class="solid" d="M21 63Q13 8 50 7Q87 8 79 63Q50 72 21 63Z"/>
    :ponytail => <path
      class="tone"
      d="M64 14Q80-6 92 12Q100 30 91 48Q88 58 94 68Q76 60 79 38Q80 24 70 22Z"
    />
    :elder => <path d="M43 15Q38 1 50 1Q62 1 57 15Z"/>
    else => {}
  }
}

view FrontHair(figure: Figure) {
  match figure {
    :spiky => {
      <path
        class="solid"
        d="M26 46L16 38L23 33L12 21L26 20L22 6L36 12L42 0L51 9L63 0L66 12L80 7L76 20L89 23L77 32L84 39L74 46L70 30L64 38L59 26L51 39L45 26L37 37L31 29Z"
      />
      <path class="shine" d="M33 20l7-4l-2 6l8-6l-1 5l7-5l-9-2Z"/>
    }
    :bob => {
      <path class="solid" d="M25 56Q18 10 50 9Q82 10 75 56L69 35H56L54 27L52 35H31Z"/>
      <path class="shine" d="M32 22q8-9 20-8q-11 3-16 10Z"/>
    }
    :ponytail => {
      <path
        class="tone"
        d="M27 60Q14 10 50 8Q86 10 73 60Q71 40 64 27Q58 37 45 39Q50 33 50 26Q42 36 32 38Z"
      />
      <path class="solid" d="M66 10l9 8l4-9l-7-4Z"/>
    }
    :elder => {
      <path d="M31 54Q40 49 50 53Q60 49 69 54Q66 76 50 88Q34 76 31 54Z"/>
      <path d="M46 38Q38 30 28 40Q38 38 46 38ZM54 38Q62 30 72 40Q62 38 54 38Z"/>
      <path
        class="fine"
        d="M40 22q10-3 20 0M42 27q8-2 16 0M40 61q10-7 20 0M46 68l1 10M54 68l-1 10"
      />
      <path class="solid" d="M43 11h14v3h-14Z"/>
    }
    :straw_hat => {
      <path class="solid" d="M27 51Q50 55 73 51Q72 66 62 72L50 79L38 72Q28 66 27 51Z"/>
      <path d="M4 34L50 3L96 34Q50 43 4 34Z"/>
      <path class="fine" d="M50 3L22 36M50 3L40 38M50 3L60 38M50 3L78 36"/>
    }
    else => <path class="tone" d="M26 42Q19 9 50 8Q81 9 74 42L68 28Q58 32 52 26Q42 33 32 29Z"/>
  }
}
