import ./marsh { Reed }
import ./stage { At }

// The middle of the rim is at (400, 470), and the children sit inside.
pub view Nest(children: view()) {
  <g class="reeds middle">
    <Reed x={286} y={820} height={470} lean={-34}/>
    <Reed x={462} y={820} height={440} lean={26}/>
    <Reed x={512} y={820} height={490} lean={44}/>
  </g>
  <ellipse class="nest-hollow" cx="400" cy="470" rx="124" ry="24"/>
  children()
  <g transform="translate(400 470)">
    <path
      class="nest-wall"
      d="M-128-2C-80 30 80 30 128-2C130 80 84 146 0 148C-84 146-130 80-128-2z"
    />
    <path
      class="straw dark"
      d="M-124 26C-70 62 40 60 122 22M-116 58C-50 96 60 84 116 52M-98 92C-40 122 50 118 100 86M-66 124C-20 140 30 140 70 120M-120 40C-80 90-20 116 50 132M118 36C80 84 10 110-60 116"
    />
    <path
      class="straw pale"
      d="M-138-4C-80 36 70 34 140-6M-132 14C-60 40 30 56 126 34M-122 46C-40 62 60 78 134 14M-108 74C-30 108 50 96 112 68M-84 108C-30 112 40 136 88 102M-110 20l-42-16M108 24l46-8M-60 130l-22 30M40 138l14 30"
    />
  </g>
}

pub view Egg() {
  <path
    class="egg"
    d="M0-46C22-46 34-14 34 6C34 28 18 40 0 40C-18 40-34 28-34 6C-34-14-22-46 0-46z"
  />
  <path
    class="speckles"
    d="M-12-28h1M8-32h0M16-14h2M-4-14h0M-22-6h1M4 0h1M22 6h0M-14 12h2M10 20h1M-2 28h0"
  />
}

// The cover's picture, in which the voices rise from the larger egg like two threads of smoke.
pub view Unhatched() {
  <Nest>
    <At x={446} y={462} size={0.9} tilt={18}><Egg/></At>
    <g class="stirring"><At x={376} y={450} size={1.25} tilt={-8}><Egg/></At></g>
  </Nest>
  <g class="murmur voice-blood">
    <path id="blood-murmur" d="M146 212C196 156 290 146 340 204S340 330 366 384"/>
    <text dy="-9">
      <textPath href="#blood-murmur" startOffset="20">"You knew this in the egg…"</textPath>
    </text>
  </g>
  <g class="murmur voice-reed">
    <path id="reed-murmur" d="M392 384C420 330 380 260 450 206S600 166 654 196"/>
    <text dy="-9">
      <textPath href="#reed-murmur" startOffset="190">"We are right here…"</textPath>
    </text>
  </g>
}
