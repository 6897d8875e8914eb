// The creatures that are eaten. Each has its name for a class, which test/pictures.py goes by.

// What the warblers bring. A picture has to say which it is, so that it can match the text.
pub type Food = grub | gnat | midge | spider | greenfly | moth

// It's held at the origin, by a beak that comes from the left.
pub view Morsel(food: Food) {
  <g class={food.name}>
    match food {
      :grub => <path d="M-3-9q7 6 2 13t3 12"/>
      :gnat | :midge => {
        <path class="insect-wings" d="M3 0C4-12 14-14 14-10S8-2 3 0C10-4 19-3 17 0S8 2 3 0z"/>
        <path class="limbs" d="M2 2l-5 6l-1 6M3 3l-1 7l1 6M4 3l6 5l2 6"/>
        <ellipse cx="3" cy="2" rx="2.4" ry="6"/>
      }
      :spider => {
        <path
          class="limbs"
          d="M3 4l-6-9l-4 2M3 4l-9 1l-3 5M3 4l-7 7l-1 7M3 4l-3 10l1 7M3 4l6-9l5 2M3 4l9 0l4 5M3 4l8 7l1 7M3 4l5 10l-1 7"
        />
        <circle cx="3" cy="1" r="3.2"/>
        <circle cx="3" cy="8" r="5"/>
      }
      :greenfly => {
        <path class="insect-wings" d="M4-2C3-12 10-16 12-13S10-4 4-2z"/>
        <path class="limbs" d="M3 2l-3 7M6 3l0 7M9 2l4 6M0-2l-3-7"/>
        <path d="M-1-1C2-4 7-6 11-3S10 5 6 4S0 2-1-1z"/>
      }
      :moth => {
        <path
          class="insect-wings"
          d="M6-2C0-18-14-22-17-17C-18-8-10-2-2 1C-12 4-12 14-7 16C0 16 5 10 6 4C7 10 12 16 19 16C24 14 24 4 14 1C22-2 30-8 29-17C26-22 12-18 6-2z"
        />
        <path class="limbs" d="M6-7q-1-7-6-10M6-7q1-7 6-10"/>
        <ellipse cx="6" cy="2" rx="3" ry="10"/>
        <circle cx="-8" cy="-11" r="2.2"/>
        <circle cx="20" cy="-11" r="2.2"/>
      }
    }
  </g>
}

// The cuckoo finds these two for itself.
pub view Snail() {
  <g class="snail">
    <path d="M-26 0H26C30-8 28-14 22-14L14-6H-16zM24-12l8-12M21-13l1-13"/>
    <circle cx="-4" cy="-18" r="15"/>
    <path class="whorl" d="M-4-18a4 4 0 1 1 6 4a9 9 0 1 1 3-13"/>
  </g>
}

pub view Caterpillar() {
  <g class="caterpillar">
    <path class="bristles" d="M-44 0C-24 4-18-22 2-20S26 2 46-4"/>
    <path class="ginger" d="M-44 0C-24 4-18-22 2-20S26 2 46-4"/>
    <path class="bands" d="M-44 0C-24 4-18-22 2-20S26 2 46-4"/>
  </g>
}
