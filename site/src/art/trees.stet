// Things to perch on. Each stands on its origin.
import ./marsh { Plume }
import ./stage { At }

pub view Willow() {
  <path
    class="bark"
    d="M-20 0C-8-60-22-110-50-170l12-4C-16-140-4-120 2-104C10-140 24-170 44-196l10 6C26-140 14-70 24 0z"
  />
  <path
    class="crown"
    d="M-150-120C-160-230-80-290 0-286C84-290 160-226 150-116C120-170 70-186 0-180S-120-170-150-120z"
  />
  <g class="fronds">
    for i in -7..=7 {
      <path d="M{i * 9} {i * i - 270}Q{i * 23} {i * i - 260} {i * 22} {(i * i * 37) % 50 - 110}"/>
    }
  </g>
}

// A bough that comes in from the left, and is level around its origin.
pub view Bough() {
  <path
    class="bark"
    d="M-460 40C-300 30-160-6 0-2C90 0 170-14 250-50l4 6C180-4 100 14 0 16C-160 18-300 66-460 84z"
  />
  <g class="foliage">
    for i, x in [-250, -200, -150, 150, 200, 246] key i {
      <At x={x} y={x / -7} tilt={if i % 2 == 0 { -60 } else { 40 }}>
        <path d="M0 0C16-22 52-22 76 0C52 22 16 22 0 0z"/>
      </At>
    }
  </g>
}

// Its long bare limb is level from x = -270 to x = -60, at y = -330.
pub view DeadAlder() {
  <path
    class="bark dead"
    d="M-30 0C-14-120-22-220-16-300C-70-322-180-316-290-326l-30-26l36 18C-180-330-80-340-14-330C-10-400-30-450-60-500l8-2C-20-460-4-430 4-400C20-440 50-460 84-470l2 8C44-440 20-400 18-340C20-220 20-120 36 0z"
  />
}

// One reed that has been bent level at its origin by whoever is sitting on it.
pub view BentReed() {
  <g class="reeds middle">
    <path class="stem" d="M-170 440C-170 140-140 4 0 2S110 20 150 50"/>
    <path d="M-150 130C-190 80-230 70-270 84C-226 84-190 104-154 146zM-162 230C-120 180-80 176-40 190C-84 190-126 208-164 244z"/>
    <At x={146} y={46} tilt={110}><Plume/></At>
  </g>
}

// The same reed, pulled up to a peak at its origin.
pub view HauledReed() {
  <g class="reeds middle">
    <path
      class="stem"
      d="M-190 520C-180 300-90 110-20 8Q0-4 26 4C50 40 56 88 96 96S140 110 156 140"
    />
    <path d="M-124 206C-164 156-204 146-244 160C-200 160-164 180-130 222zM-158 310C-116 260-76 256-36 270C-80 270-122 288-162 324z"/>
    <At x={152} y={136} tilt={120}><Plume/></At>
  </g>
}
