// The birds. A perched one has its feet at the origin, and a flying one its middle.
import ./food { Food, Morsel }
import ./stage { At }

pub type Tail = whole | short

// Every picture has to say which grown warbler it means, and what's left of the mother's tail.
pub type Who = mother(Tail) | father | stranger

pub view Warbler(who: Who, food: Food? = none) {
  tail = if who is :mother(:short) {
    "L-37-28L-31-23L-36-15L-28-18L-29-10"
  } else {
    "L-62-12L-56-3"
  }

  <g class="warbler" class.mother={who is :mother(_)} class.father={who is :father}>
    <path class="legs" d="M4-16L2 0h8M14-18L14 0h8"/>
    <path
      class="back"
      d="M37-57C32-70 14-71 7-60C1-52-14-46-26-31{tail}L-22-16C-4-6 26-14 32-38C34-44 36-48 37-51z"
    />
    <path
      class="breast"
      d="M37-52C36-46 34-42 32-38C26-14-4-6-22-16C-2-20 12-32 18-47C24-51 31-52 37-52z"
    />
    <path class="wing" d="M10-46C-4-50-22-36-36-19C-14-19 12-28 10-46z"/>
    <path class="brow" d="M17-61Q25-65 32-61"/>
    if food is some(held) { <At x={53} y={-53}><Morsel food={held}/></At> }
    <path class="beak" d="M35-58L55-53L35-50z"/>
    <circle class="pupil" cx="26" cy="-57" r="2.6"/>
  </g>
}

pub view FlyingWarbler(who: Who, food: Food? = none) {
  tail = if who is :mother(:short) { "L-36-6L-31 0L-37 3L-31 5L-35 11" } else { "L-62-6L-60 8" }

  <g class="warbler" class.mother={who is :mother(_)} class.father={who is :father}>
    <path class="far-wing beating" d="M16-4C30-26 26-48 12-60C0-44-8-24-6-4z"/>
    <path
      class="back"
      d="M42-6C36-20 18-18 12-10C0-10-14-8-26-3{tail}L-26 8C-8 24 24 22 34 6L42 0z"
    />
    <path class="breast" d="M42-1L34 6C24 22-8 24-26 8C-4 10 14 6 24-1z"/>
    <path class="wing beating" d="M12 0C16-26-2-50-28-58C-30-36-24-16-14 0z"/>
    if food is some(held) { <At x={56} y={-3}><Morsel food={held}/></At> }
    <path class="beak" d="M40-8L58-3L40 0z"/>
    <circle class="pupil" cx="31" cy="-8" r="2.6"/>
  </g>
}

pub type Face = watchful | asleep | gaping

pub view Cuckoo(face: Face = :watchful, is_flapping: Bool = false, looks_back: Bool = false) {
  <g class="cuckoo">
    if is_flapping { <At x={4} y={-74} tilt={-38}><FarWing/></At> }
    <path class="legs" d="M10-26L8 0h14M28-30L28 0h14"/>
    <path class="wing" d="M-26-68L-146 2C-148 12-138 22-126 20L-26-30z"/>
    <path class="tail-spots" d="M-128 6h0M-108-5h0M-88-16h0"/>
    <path class="back" d="M40-126C28-110 0-98-30-66L-48-28C0-6 62-24 74-78L80-104z"/>
    <path class="breast" d="M74-80C62-24 0-6-44-28C0-40 30-62 44-90C54-84 66-80 74-80z"/>
    <path
      class="bars"
      d="M44-76q12 7 26 5M34-64q14 9 30 6M22-53q14 10 33 7M8-43q14 10 34 8M-10-35q14 9 32 9"
    />
    if is_flapping {
      <At x={4} y={-74} tilt={-38}><NearWing/></At>
    } else {
      <path class="wing" d="M38-100C10-106-40-66-94-8C-40-18 46-44 38-100z"/>
      <path class="quills" d="M14-76C-6-56-36-34-66-20M22-64C6-48-14-36-36-28"/>
    }
    <At x={59} y={-114} faces_left={looks_back}><Head face={face}/></At>
  </g>
}

pub view FlyingCuckoo() {
  <g class="cuckoo">
    <FarWing/>
    <path class="wing" d="M-40-6L-148-8C-158 0-156 14-146 18L-40 14z"/>
    <path class="tail-spots" d="M-138 5h0M-116 5h0M-94 4h0"/>
    <path class="back" d="M60-20C20-16-20-14-56-5L-56 14C-10 34 50 30 76 8z"/>
    <path class="breast" d="M56 19C26 32-18 29-54 14C-20 10 20 8 46 2z"/>
    <path
      class="bars"
      d="M38 7q5 7 4 14M22 10q5 7 3 14M6 11q4 7 2 14M-10 12q4 6 1 12M-26 14q3 4 1 7"
    />
    <NearWing/>
    <g transform="translate(68 -6) scale(0.8)"><Head face={:watchful}/></g>
  </g>
}

view FarWing() {
  <path class="far-wing beating" d="M46-8C72-46 62-92 24-128C16-86 6-46 4-8z"/>
}

view NearWing() {
  <path class="wing beating" d="M38-8C42-54 4-104-66-144C-42-96-38-50-30-8C-20 6 30 10 38-8z"/>
}

// The cuckoo before it has a tail. It sits on the origin.
pub view Nestling(face: Face, is_bare: Bool = false, spreads_wings: Bool = false) {
  <g class="cuckoo" class.bare={is_bare}>
    if spreads_wings {
      <path
        class="far-wing"
        d="M40-68C78-78 114-52 126-6L110-20L108-6L94-22L88-10L76-26L68-16L50-30z"
      />
    }
    <path class="back" d="M-62 0C-72-50-30-76 6-66L22-92L58-76C60-50 64-24 52 0z"/>
    if not is_bare {
      <path class="breast" d="M58-56C61-38 62-20 52 0H8C24-16 30-36 32-58z"/>
      <path class="bars" d="M35-48q10 5 20 2M31-35q12 6 25 3M25-22q14 6 29 4"/>
      <path class="tufts" d="M26-112l-8-13M36-115l-2-15M-30-64l-8-11M-46-52l-11-8"/>
    }
    if spreads_wings {
      <path
        class="wing"
        d="M18-60C-20-88-92-72-122-6L-102-20L-100-6L-84-26L-78-14L-64-36L-56-28C-40-54-16-52-4-36C10-36 20-46 18-60z"
      />
      <path class="quills" d="M-30-66C-60-62-86-46-102-24M-34-58C-54-54-72-44-84-29"/>
    } else {
      <path class="wing" d="M10-46C-14-58-44-38-54-12C-26-10 10-18 10-46z"/>
    }
    <g transform="translate(40 -90) rotate({if face == :gaping { -35 } else { 0 }})">
      <Head face={face} is_blind={is_bare}/>
    </g>
  </g>
}

view Head(face: Face, is_blind: Bool = false) {
  <circle class="back" r="26"/>
  if face == :gaping {
    <path class="gape" d="M10 2L52-28Q42 0 54 24z"/>
    <path class="gape-edge" d="M52-28L10 2L54 24"/>
  } else {
    <path class="beak" d="M22-9C34-10 44-4 49 5C40 4 32 5 23 8z"/>
  }
  if face == :asleep or is_blind {
    <path class="eyelid" d="M-2-7q7 7 14 0"/>
  } else {
    <circle class="iris" cx="6" cy="-7" r="7"/>
    <circle class="pupil" cx="6.5" cy="-7" r="4"/>
  }
}

// The cuckoo's foster sister, as a chick.
pub view Pip() {
  <g class="warbler pip">
    <path class="tufts" d="M2-42l-4-9M9-43l1-9"/>
    <path class="back" d="M-22 0C-28-16-16-28-8-28C-8-48 22-48 22-28C26-18 24-6 18 0z"/>
    <path class="breast" d="M22-25C26-16 24-6 18 0H0C8-6 10-16 10-24z"/>
    <path class="gape" d="M19-31L35-38L26-30L35-24z"/>
    <circle class="pupil" cx="11" cy="-33" r="2.4"/>
  </g>
}

// Once she can fly, she's rounder and redder than her parents, and keeps her tufts and her red
// mouth. Asleep, she goes on flying.
pub view FledgedPip(is_asleep: Bool = false) {
  <g class="warbler pip fledged">
    <path class="legs" d="M-4-10L-5 0h6M6-10L6 0h6"/>
    <path class="tufts" d="M3-53l-6-8M9-55l-1-10M15-54l4-8"/>
    <path class="wing" d="M-16-28L-44-30L-42-20L-16-16z"/>
    <path
      class="back"
      d="M-22-24C-22-36-12-42-5-41C-3-60 24-60 24-40C28-22 18-7 1-7C-12-7-22-14-22-24z"
    />
    <path class="breast" d="M24-37C27-21 17-7 1-7C-3-7-6-8-9-9C4-14 11-24 12-35z"/>
    if is_asleep {
      <At x={-2} y={-28}>
        <path class="wing beating" d="M7 2C8-12-4-28-24-32C-24-18-18-6-10 3z"/>
      </At>
      <path class="gape" d="M22-46L34-41L22-38z"/>
      <path class="eyelid" d="M8-45q4 4 9 0"/>
    } else {
      <path class="wing" d="M4-32C-6-37-18-30-24-18C-10-15 5-20 4-32z"/>
      <path class="gape" d="M21-43L37-50L28-42L37-36z"/>
      <circle class="pupil" cx="14" cy="-45" r="2.6"/>
    }
  </g>
}

pub view Crow() {
  <g class="crow">
    <path d="M40-10C60-70 50-130 0-176C-4-120-10-60-6-10z"/>
    <path d="M156 10C140-10 122-18 104-18C90-38 60-36 44-22C10-24-30-18-62-6L-140-22L-152 4L-138 32L-60 22C-20 52 50 50 84 18C104 14 130 10 156 10z"/>
    <path
      class="beating"
      d="M36 0C44-60 10-130-46-184l2 34l-30-28l10 40l-32-22l18 40l-30-10l26 36l-24-2C-70-60-52-30-44 0z"
    />
    <circle class="iris" cx="88" cy="-12" r="4.5"/>
  </g>
}
