// The second chapter's pictures.
import ../rules/scene { Stance }
import ./birds { Cuckoo, Face, FledgedPip, FlyingCuckoo, FlyingWarbler, Tail, Warbler }
import ./food { Caterpillar, Food }
import ./marsh { Bank }
import ./stage { At }
import ./trees { BentReed, Bough, DeadAlder, HauledReed, Willow }

pub view FirstFlight(pick: Stance?, has_pip: Bool) {
  <At x={580} y={552} size={0.9}><Willow/></At>
  if has_pip {
    <At x={566} y={408} faces_left={true}><FledgedPip/></At>
  }
  if pick == :wait {
    <At x={310} y={390}><HauledReed/></At>
  } else {
    <At x={290} y={470}><BentReed/></At>
  }
  if pick is none {
    <At x={280} y={470} size={1.05}><Cuckoo/></At>
    <At x={430} y={250} size={0.9} tilt={-10}><FlyingWarbler who={:father}/></At>
  } else if pick == :dare {
    <At x={430} y={260} size={0.95} tilt={8}><FlyingCuckoo/></At>
    <At x={220} y={340} size={0.8} tilt={-10}><FlyingWarbler who={:father}/></At>
  } else {
    <At x={296} y={393} size={1.05}><Cuckoo is_flapping={true}/></At>
    <At x={414} y={486} size={0.95} faces_left={true} tilt={-16}><Warbler who={:father}/></At>
  }
}

pub view Forbidden(pick: Stance?, mothers_tail: Tail) {
  <Bank/>
  <Ragwort/>
  if pick != :dare { <At x={560} y={488} tilt={-8}><Caterpillar/></At> }
  <At x={330} y={380}><Bough/></At>
  if pick == :dare {
    <At x={500} y={430} size={0.7} tilt={70}><Caterpillar/></At>
    <At x={400} y={560} size={1.05}><Cuckoo/></At>
    <At x={330} y={378} size={1.1} tilt={20}><Warbler who={:mother(mothers_tail)}/></At>
  } else {
    <At x={310} y={380} size={1.2} tilt={if pick is none { 14 } else { 0 }}>
      <Cuckoo face={if pick is none { Face.watchful } else { :gaping }}/>
    </At>
    <At x={530} y={350} size={1.1} faces_left={true} tilt={-18}>
      <Warbler who={:mother(mothers_tail)} food={if pick == :wait { Food.greenfly } else { none }}/>
    </At>
  }
}

view Ragwort() {
  <g class="reeds middle">
    <path
      class="stem"
      d="M520 820C520 700 500 620 420 570M520 820C530 700 540 600 550 510M526 720C560 640 600 600 620 540"
    />
  </g>
  <g class="ragwort">
    for i, (x, y) in [
      (396, 574), (430, 570), (462, 580), (520, 516), (552, 508), (586, 510), (606, 544),
      (638, 536),
    ]
        key i {
      <circle class="petals" cx={x} cy={y} r="12"/>
      <circle cx={x} cy={y} r="7"/>
    }
  </g>
}

// Each of the mob's places, and whether it's facing left there.
const mob = [
  (190, 250, false), (300, 180, false), (470, 170, true), (600, 240, true), (630, 370, true),
  (170, 380, false),
]

// Where they are once the cuckoo has gone through the middle, and they've turned to give chase.
const parted_mob = [
  (190, 250, false), (280, 180, false), (610, 180, true), (570, 420, false), (400, 420, false),
  (200, 390, false),
]

pub view Mob(pick: Stance?, mothers_tail: Tail) {
  places = if pick == :dare { parted_mob } else { mob }
  is_fed = pick == :wait
  face = if is_fed { Face.gaping } else { :watchful }

  <At x={400} y={470}><BentReed/></At>
  if pick == :dare {
    <At x={480} y={290} size={1.15} tilt={-14}><FlyingCuckoo/></At>
  } else {
    <g class="reflection" transform="translate(390 544) scale(1.05 -0.82)">
      <Cuckoo face={face} looks_back={is_fed}/>
    </g>
    <At x={390} y={470} size={1.1} tilt={if pick is none { 12 } else { 0 }}>
      <Cuckoo face={face} looks_back={is_fed}/>
    </At>
  }
  if is_fed {
    <At x={346} y={404} tilt={-4}><Warbler who={:mother(mothers_tail)} food={:moth}/></At>
  } else {
    <g class="tits">
      for i, (x, y, faces_left) in places key i {
        <At x={x} y={y} size={0.75} tilt={20} faces_left={faces_left}>
          <FlyingWarbler who={:stranger}/>
        </At>
      }
    </g>
  }
}

pub view GreyBird(pick: Stance?, has_pip: Bool) {
  <At x={610} y={640}><DeadAlder/></At>
  <Bank/>
  if pick == :wait {
    <At x={300} y={200} size={0.5} faces_left={true}><g class="elder"><FlyingCuckoo/></g></At>
    <At x={432} y={642} size={0.9} faces_left={true}><Warbler who={:father}/></At>
  } else {
    <At x={544} y={308} faces_left={true}><g class="elder"><Cuckoo/></g></At>
  }
  <At x={290} y={600}><BentReed/></At>
  if has_pip {
    <At x={352} y={604} size={0.9} tilt={-10}><FledgedPip/></At>
  }
  if pick == :dare {
    <At x={336} y={312} size={0.82}><Cuckoo/></At>
  } else {
    <At x={270} y={600} size={0.9} tilt={-12}><Cuckoo/></At>
  }
}
