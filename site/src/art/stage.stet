// Every picture is 800 units square, and is cropped to fit. Whatever matters stays between 130 and
// 670 in both directions, which is just inside the middle that art.css keeps by --never-cropped.
// test/framing.py checks that nothing which matters is cut off.

// The colors of each light are in art.css.
pub type Light = dawn | morning | noon | storm | evening | dusk | night | autumn

pub view Stage(light: Light, label: Str, children: view()) {
  <svg
    class="stage light-{light.name}"
    viewBox="0 0 800 800"
    preserveAspectRatio="xMidYMid slice"
    role="img"
    aria-label={label}
  >
    <defs>
      <linearGradient id="sky" x1="0" y1="0" x2="0" y2="1">
        <stop class="sky-high" offset="0"/>
        <stop class="sky-low" offset="0.7"/>
      </linearGradient>
      <linearGradient id="water" x1="0" y1="0" x2="0" y2="1">
        <stop class="sky-low" offset="0"/>
        <stop class="water-near" offset="0.7"/>
      </linearGradient>
    </defs>
    <rect width="800" height="800" fill="url(#sky)"/>
    children()
  </svg>
}

// Puts a figure in its place. Figures are drawn facing right, around their own origin.
pub view At(
  x: Int,
  y: Int,
  size: F64 = 1.0,
  tilt: Int = 0,
  faces_left: Bool = false,
  children: view(),
) {
  width = if faces_left { -size } else { size }

  <g transform="translate({x} {y}) scale({width} {size}) rotate({tilt})">children()</g>
}
