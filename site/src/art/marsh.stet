// The marsh that most of the story happens in.
import random
import ./stage { At }

data Stalk { x: Int, height: Int, lean: Int }

// The seed is fixed, so that the marsh is the same one every day.
fn grow(seed: Int, count: Int, from: Int, to: Int, tallest: Int) -> List<Stalk> {
  var dice = random.new(seed)
  List.filled_by(count, i => Stalk {
    x: from + (to - from) * i / count + dice.below(14),
    height: tallest / 2 + dice.below(tallest / 2),
    lean: dice.below(70) - 25,
  })
}

const far_bed = grow(1, 20, -20, 760, 380) + grow(2, 20, 1900, 2680, 380)
const near_bed = grow(3, 5, -10, 130, 520) + grow(4, 5, 680, 820, 520)

pub view Sea() {
  <Water/>
  <rect class="open-sea" y="540" width="800" height="260"/>
}

view Water() {
  <rect y="540" width="800" height="260" fill="url(#water)"/>
  <path
    class="ripples"
    d="M330 566h90m40 14h70M250 604h60m70 14h130M170 660h110m210 -6h80M320 700h150M120 744h90m300 6h140"
  />
}

// Everything that lies behind the birds.
pub view Marsh() {
  <path class="hills" d="M0 470c90-40 190-36 290 4s210 26 300-10s150-24 210-4v90H0z"/>
  <path
    class="woods"
    d="M0 544v-34c14-22 40-22 52-4c10-30 56-30 66 0c20-12 40-4 46 12c30-10 70-4 96 8c50-8 110-6 160 2c10-20 36-20 46-4c12-26 50-24 58 2c30-10 60-8 84-2c8-30 50-36 66-8c20-26 60-20 66 4c20-10 44-8 60 2v26z"
  />
  <Water/>
  <g class="reeds far" transform="translate(0 580) scale(0.3)">
    for i, stalk in far_bed key i {
      <Reed x={stalk.x} y={0} height={stalk.height} lean={stalk.lean}/>
    }
  </g>
}

pub view Bank() {
  <path class="bank" d="M260 800C340 720 440 650 560 630S740 610 800 600V800z"/>
}

// The reeds in front, which frame the picture.
pub view NearReeds() {
  <g class="reeds near">
    for i, stalk in near_bed key i {
      <g class="swaying" style.animation-delay="{i * -700}ms">
        <Reed x={stalk.x} y={820} height={stalk.height} lean={stalk.lean}/>
      </g>
    }
  </g>
}

// A stem that stands at (x, y), and whose tip is `lean` to the right of that.
pub view Reed(x: Int, y: Int, height: Int, lean: Int) {
  <g transform="translate({x} {y})">
    <path class="stem" d="M0 0Q0 {height / -2} {lean} {-height}"/>
    for tenth in [3, 5, 6, 8] {
      <At
        x={lean * tenth * tenth / 100}
        y={height * tenth / -10}
        tilt={tenth * -4}
        faces_left={(tenth + x) % 2 == 0}
      >
        <path d="M0 0C20-34 58-48 104-36C62-36 30-22 0 8z"/>
      </At>
    }
    <At x={lean} y={-height} tilt={lean / 5}><Plume/></At>
  </g>
}

pub view Plume() {
  <path
    class="plume"
    d="M0 6C-14-20-8-58 26-84C20-70 24-66 32-66C22-54 26-48 32-46C20-36 22-28 26-26C14-18 8-8 0 6z"
  />
}
