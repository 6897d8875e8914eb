// The last picture: the reader over the sea, and the company that they keep.
import ../rules/voices { Voice }
import ./birds { FledgedPip, FlyingCuckoo, FlyingWarbler }
import ./stage { At }

// Each place is an x, a y and a size.
const warbler_places = [
  (600, 230, 0.8), (615, 430, 0.9), (500, 160, 0.55), (190, 230, 0.7), (250, 480, 0.85),
  (470, 490, 0.7), (140, 410, 0.5), (330, 150, 0.45),
]

const cuckoo_places = [(610, 200, 0.5), (210, 190, 0.36), (230, 500, 0.42), (640, 490, 0.22)]

pub view Crossing(family: Voice?, has_pip: Bool) {
  <g class="figures" key={family}>
    if family == :blood {
      for i, (x, y, size) in cuckoo_places key i {
        <At x={x} y={y} size={size} tilt={-6}><g class="elder"><FlyingCuckoo/></g></At>
      }
    }
    if family == :reed {
      for i, (x, y, size) in warbler_places key i {
        <At x={x} y={y} size={size} tilt={-6}><FlyingWarbler who={:stranger}/></At>
      }
    }
    <At x={420} y={370} size={1.25} tilt={-6}>
      <FlyingCuckoo/>
      if family == :reed and has_pip { <At x={-74} y={-6} size={0.7}><FledgedPip/></At> }
    </At>
    if family is none { <Mist/> }
  </g>
}

view Mist() {
  <g class="mist">
    for i, (x, y) in [(-60, 190), (420, 140), (480, 440), (-40, 470), (160, 530), (560, 250)]
        key i {
      <rect x={x} y={y} width="400" height="70" rx="35"/>
    }
  </g>
}
