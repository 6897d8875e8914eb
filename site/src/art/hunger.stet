// The first chapter's pictures. Each shows the question while `pick` is none, and then the outcome.
import ../rules/scene { Stance }
import ./birds { Crow, Cuckoo, Face, FlyingWarbler, Nestling, Pip, Tail, Warbler }
import ./food { Food, Snail }
import ./marsh { Reed }
import ./nest { Egg, Nest }
import ./stage { At }

pub view OtherEgg(pick: Stance?) {
  <Nest>
    if pick is none { <At x={452} y={458} tilt={18}><Egg/></At> }
    if pick == :wait {
      <At x={470} y={492} size={1.3} faces_left={true}><Pip/></At>
    }
    <At x={350} y={500} size={0.95}><Nestling face={:asleep} is_bare={true}/></At>
  </Nest>
  if pick == :dare {
    <g class="rings">
      for ring in 1..=3 {
        <ellipse cx="580" cy="660" rx={ring * 26} ry={ring * 6}/>
      }
    </g>
    <At x={520} y={466} size={1.3} tilt={16} faces_left={true}>
      <Warbler who={:mother(:whole)} food={:grub}/>
    </At>
  }
}

pub view RedMouth(pick: Stance?, has_pip: Bool) {
  <Nest>
    if has_pip { <At x={456} y={496} size={1.2}><Pip/></At> }
    <At x={366} y={496} size={if pick == :dare { 1.4 } else { 1.15 }}>
      <Nestling face={if pick == :wait { Face.asleep } else { :gaping }} is_bare={true}/>
    </At>
  </Nest>
  if pick == :wait {
    <At x={526} y={468} size={1.3} faces_left={true} tilt={-20}>
      <Warbler who={:mother(:whole)}/>
    </At>
  } else {
    (x, y) = if pick is none { (542, 390) } else { (556, 378) }
    <At x={x} y={y} size={1.3} tilt={24} faces_left={true}>
      <Warbler who={:mother(:whole)} food={:gnat}/>
    </At>
    <At x={250} y={230} size={1.1} tilt={14}>
      <FlyingWarbler who={:father} food={if pick is none { Food.spider } else { :midge }}/>
    </At>
  }
  if pick == :dare {
    <path class="cries" d="M452 270l-4-34M486 268l14-32M420 280l-18-28"/>
  }
}

pub view CrowRaid(pick: Stance?, has_pip: Bool, mothers_tail: Tail) {
  <Nest>
    if has_pip { <At x={306} y={490} size={1.1}><Pip/></At> }
    <At x={396} y={if pick == :wait { 556 } else { 498 }} size={1.25}>
      <Nestling face={if pick == :dare { Face.gaping } else { :watchful }}/>
    </At>
  </Nest>
  if pick is none {
    <At x={590} y={250} size={1.1} tilt={22} faces_left={true}><Crow/></At>
    <At x={330} y={230} size={1.15} tilt={20}><FlyingWarbler who={:mother(mothers_tail)}/></At>
  } else {
    <At x={540} y={220} size={0.4} tilt={-14}><Crow/></At>
    if pick == :wait {
      <At x={640} y={180} size={0.4}><FlyingWarbler who={:mother(mothers_tail)}/></At>
    } else {
      <At x={256} y={400} size={1.3} tilt={-12}><Warbler who={:mother(mothers_tail)}/></At>
    }
  }
}

pub view Flood(pick: Stance?, has_pip: Bool, mothers_tail: Tail) {
  <g class="reeds middle"><Reed x={626} y={820} height={560} lean={10}/></g>
  if pick != :dare { <At x={626} y={420} tilt={-90}><Snail/></At> }
  <Nest>
    <At
      x={if pick == :dare { 416 } else { 392 }}
      y={500}
      size={1.5}
      tilt={if pick == :dare { 16 } else { 0 }}
    >
      <Nestling
        face={if pick == :wait { Face.asleep } else { :watchful }}
        spreads_wings={pick == :wait}
      />
    </At>
    if has_pip { <At x={340} y={492} size={1.25}><Pip/></At> }
  </Nest>
  if pick == :dare { <At x={594} y={414} tilt={-50}><Snail/></At> }
  <At x={254} y={396} size={1.25}><Warbler who={:mother(mothers_tail)}/></At>
  if pick != :wait { <Rain/> }
}

view Rain() {
  <g class="rain">
    for column in 0..26 {
      <path d="M{column * 38} {column * 53 % 120 - 240}l-200 1200"/>
    }
  </g>
}

pub view BrokenNest(pick: Stance?, has_pip: Bool) {
  <Nest>
    if pick != :dare {
      <At x={396} y={500} size={2.0}>
        <Nestling face={if pick == :wait { Face.asleep } else { :watchful }}/>
      </At>
    }
    if has_pip {
      <At x={356} y={if pick == :dare { 496 } else { 368 }} size={1.3}>
        <Pip/>
      </At>
    }
  </Nest>
  if pick == :dare {
    <g class="reeds middle">
      <path class="stem" d="M640 820C640 520 600 380 430 356M600 820C610 560 590 400 450 362"/>
    </g>
    <At x={500} y={362} size={1.25} faces_left={true}><Cuckoo/></At>
  } else {
    <At x={270} y={620} size={1.2} tilt={-24}><Warbler who={:father}/></At>
    <path class="silk" d="M305 536C340 580 380 520 410 570S460 540 490 556"/>
  }
}
