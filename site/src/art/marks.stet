// The injuries and repairs that are drawn over a figure. Each is centered on the origin.
import ../rules/staging { Mark }

pub view MarkShape(mark: Mark) {
  match mark {
    :plain => {}
    :tear => <path
      class="filled"
      d="M-7-11L-1-6L3-10L4-3L10-2L5 3L8 11L1 6L-3 11L-4 3L-10 3L-5-3Z"
    />
    :cut => <path class="bold" d="M-6 4L6-4M0 7L6 3"/>
    :crack => <path class="bold" d="M-4-11L2-4L-3 1L4 6L1 12M2-4L9-6M-3 1L-9 4"/>
    :scorch => <path class="filled" d="M0 12Q-12 10-9-2L-5 1Q-7-8 0-14Q0-6 5-3L7-8Q15 9 0 12Z"/>
    :stain => <path
      class="filled"
      d="M-8-3Q-6-10 1-7Q9-9 8-1Q11 7 2 6Q-4 11-6 4Q-11 2-8-3ZM10 9h2v2h-2Z"
    />
    :bandage => <path d="M-8-2L6-7L9 2L-5 7ZM-3-4L0 5M2-5L5 3"/>
    :patch => <path d="M-8-6L6-9L8 6L-6 9ZM-10-1h5M-9 4h5M4-4h5M5 2h5M-1-10v5M1 5v5"/>
    :glow => {
      <path class="filled" d="M0 6Q-7 4-3-2L0-8Q9 4 0 6Z"/>
      <path d="M0-12v-3M9-8l2-2M-9-8l-2-2M11 1h3M-11 1h-3M8 9l2 2M-8 9l-2 2"/>
    }
  }
}
