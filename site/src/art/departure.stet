// The last chapter's pictures.
import ../rules/scene { Stance }
import ./birds { Cuckoo, Face, FledgedPip, FlyingCuckoo, FlyingWarbler, Tail, Warbler }
import ./stage { At }
import ./trees { BentReed, Bough }

pub view LastBeakful(pick: Stance?, mothers_tail: Tail) {
  <At x={380} y={540}><Bough/></At>
  if pick == :dare {
    <At x={540} y={250} size={0.7} tilt={-14}><FlyingCuckoo/></At>
    <At x={350} y={538} size={1.4} tilt={-10}>
      <Warbler who={:mother(mothers_tail)} food={:grub}/>
    </At>
  } else {
    <At x={390} y={538} size={1.7}>
      <Cuckoo face={if pick is none { Face.watchful } else { :gaping }} looks_back={true}/>
    </At>
    (x, y) = if pick is none { (338, 430) } else { (374, 406) }
    <At x={x} y={y} size={1.25} tilt={if pick is none { -8 } else { 0 }}>
      <Warbler who={:mother(mothers_tail)} food={:grub}/>
    </At>
  }
}

pub view Sleepless(pick: Stance?, has_pip: Bool) {
  <At x={420} y={520} faces_left={true}><BentReed/></At>
  if has_pip {
    <At x={326} y={528} faces_left={true}><FledgedPip is_asleep={true}/></At>
  }
  if pick == :dare {
    <At x={490} y={290} tilt={-20}><FlyingCuckoo/></At>
  } else {
    <At x={430} y={520} size={1.2} faces_left={true} tilt={if pick is none { -8 } else { 0 }}>
      <Cuckoo face={if pick is none { Face.watchful } else { :asleep }}/>
    </At>
  }
}

pub view NorthWind(pick: Stance?) {
  <path
    class="wind"
    d="M60 250C200 210 300 290 420 240c50-22 30-72-6-56M240 150C360 120 470 170 640 130M380 340C480 310 560 350 660 320c40-14 26-56-4-44"
  />
  <At x={370} y={500}><Bough/><Berries/></At>
  if pick == :dare {
    <At x={430} y={300} size={1.1} tilt={-12}><FlyingCuckoo/></At>
  } else {
    <At x={360} y={498} size={1.25} tilt={if pick is none { -6 } else { 22 }}>
      <Cuckoo/>
    </At>
  }
}

view Berries() {
  <g class="berries">
    for x in [-120, 90, 190] {
      for i in 0..9 {
        <circle cx={x + i % 3 * 15 - i / 3 * 6} cy={x / -9 + 26 + i / 3 * 13 + i % 2 * 5} r="7"/>
      }
    }
  </g>
}

pub view LandsEnd(pick: Stance?) {
  <path class="chalk" d="M0 470H356L372 520L350 570L378 640L360 700L398 800H0z"/>
  <path
    class="chalk shaded"
    d="M356 470L372 520L350 570L378 640L360 700L398 800H300L316 690L290 620L314 540L296 470zM180 470l20 110l-24 90l18 130h-30l-8-140l16-90z"
  />
  <path
    class="bank"
    d="M0 430C20 380 80 380 96 416C120 384 180 396 184 440C250 444 330 450 366 466L360 484C240 490 120 480 0 494z"
  />
  if pick is none {
    <At x={304} y={456} size={0.9}><Cuckoo/></At>
    <At x={140} y={404} size={0.7}><Warbler who={:stranger}/></At>
  } else {
    <At x={510} y={310} size={0.9} tilt={-8}><FlyingCuckoo/></At>
    <g class="far-off">
      <At x={640} y={200} size={0.3}><FlyingWarbler who={:stranger}/></At>
      <At x={600} y={420} size={0.25}><FlyingCuckoo/></At>
      <At x={650} y={370} size={0.25}><FlyingWarbler who={:stranger}/></At>
    </g>
  }
}
