// What hangs over the marsh and the sea.
import random
import ./stage { Light }

pub view Sky(light: Light) {
  match light {
    :morning | :noon => <Sun x={190} y={190}/>
    :dawn | :evening | :dusk | :autumn => <Sun x={610} y={420}/>
    :storm => {}
    :night => <Stars/>
  }
  if light != :night { <Clouds/> }
}

view Sun(x: Int, y: Int) {
  <g class="sun">
    <circle cx={x} cy={y} r="130" opacity="0.14"/>
    <circle cx={x} cy={y} r="88" opacity="0.22"/>
    <circle cx={x} cy={y} r="54"/>
  </g>
}

view Clouds() {
  <g class="clouds">
    <path d="M290 96c8-26 40-30 56-16c12-38 72-40 88-2c24-10 50 0 56 18z"/>
    <path d="M540 180c10-20 34-22 48-12c14-30 60-28 72 0c22-8 44-2 52 12z"/>
    <path d="M60 310c8-16 28-18 38-10c12-22 46-20 56 0c16-4 30 0 36 10z" opacity="0.6"/>
  </g>
}

data Star { distance: Int, angle: Int, size: F64 }

fn scatter_stars() -> List<Star> {
  var dice = random.new(5)
  List.filled_by(130, i => Star {
    distance: 36 + i * 9 / 2,
    angle: dice.below(360),
    size: 1.0 + dice.float() * 1.8,
  })
}

const stars = scatter_stars()

// The stars wheel around the pole star, each with a faint trail behind it.
view Stars() {
  <g class="sun" transform="translate(250 190)">
    <g class="wheeling">
      for i, star in stars key i {
        <g transform="rotate({star.angle})">
          <path
            class="trail"
            d="M{star.distance} 0a{star.distance} {star.distance} 0 0 1 {F64(star.distance) * -0.02} {F64(star.distance) * 0.2}"
          />
          <circle cx={star.distance} r={star.size}/>
        </g>
      }
    </g>
    <path d="M0-16L3-3L16 0L3 3L0 16L-3 3L-16 0L-3-3z"/>
  </g>
}
