// A drawing for each kind of crop, as on the front of a packet. The icon set has no tomato, pea or
// squash, so they're all drawn here.
import ../../share/crops { Crop }

pub view CropArt(crop: Crop, ...span) {
  <span class="art {crop.name}" ...>
    <svg viewBox="0 0 64 64" aria-hidden="true">
      match crop {
        :tomato => <Tomato/>
        :pepper => <Pepper/>
        :bean => <Beans/>
        :pea => <PeaPod/>
        :squash => <Squash/>
        :leaf => <Lettuce/>
        :root => <Beet/>
        :grain => <Corn/>
        :herb => <Sprig/>
        :flower => <Flower/>
        :other => <Seedling/>
      }
    </svg>
  </span>
}

view Tomato() {
  <path class="fruit" d="M32 18C18 12 7 22 7 35c0 13 11 21 25 21s25-8 25-21c0-13-11-23-25-17z"/>
  <path class="green" d="M32 16l-10-4 3 6-10 4 11 1-1 8 7-6 8 6-1-8 10-2-10-3 3-6z"/>
  <path class="line" d="M32 19q-1-7 4-11"/>
  <path class="shine" d="M13 34q0 8 6 13"/>
}

view Pepper() {
  <path class="fruit" d="M36 17c-5 14-8 28-27 37 20 6 44-10 44-32 0-8-14-11-17-5z"/>
  <path class="green" d="M35 19c1-9 17-10 19 3l-6-3-4 2-4-3z"/>
  <path class="line" d="M45 13q0-6 6-8"/>
  <path class="shine" d="M47 27q-2 10-10 17"/>
}

view Beans() {
  for turn in [-25, 155] {
    <g transform="rotate({turn} 32 32)">
      <path class="fruit" d="M12 21c0-16 38-17 38-1 0 9-9 11-14 7-3-2-6-2-9 0-6 4-15 3-15-6z"/>
      <ellipse class="gold" cx="31" cy="22" rx="4" ry="1.6"/>
      <path class="shine" d="M18 18q3-4 9-5"/>
    </g>
  }
}

view PeaPod() {
  <g transform="rotate(-32 32 32)">
    <path class="green" d="M2 28c14-8 42-9 56 1-8 21-44 22-56-1z"/>
    for x in [14, 25, 36, 47] { <circle class="pale" cx={x} cy="32" r="5.2"/> }
    <path class="line" d="M58 29c7-3 4-12-1-10-3 2-1 5 1 4"/>
  </g>
}

view Squash() {
  <path class="green" d="M29 20q0-8 3-12l6 2q-3 4-3 10z"/>
  <ellipse class="fruit" cx="32" cy="37" rx="27" ry="18"/>
  <ellipse class="fruit" cx="32" cy="37" rx="18" ry="19"/>
  <ellipse class="fruit" cx="32" cy="37" rx="7" ry="19.5"/>
}

view Lettuce() {
  for turn in [-30, 30, 0] {
    <g transform="rotate({turn} 32 57)">
      <path
        class={if turn == 0 { "pale" } else { "green" }}
        d="M32 57c-8-5-14-15-12-24q-4-7 2-12 0-8 6-9 4-6 8 0 6 1 6 9 6 5 2 12c2 9-4 19-12 24z"
      />
      <path class="line" d="M32 57V19m0 26l-7-8m7 0l7-8m-7 1l-5-6"/>
    </g>
  }
}

view Beet() {
  for turn in [-38, 38, 0] {
    <path
      class="green"
      transform="rotate({turn} 32 29)"
      d="M32 29C24 18 25 8 32 3c7 5 8 15 0 26V11"
    />
  }
  <path class="fruit" d="M32 26c-19 0-20 22-5 26q4 2 5 10 1-8 5-10c15-4 14-26-5-26z"/>
  <path class="shine" d="M23 37q0 5 3 8"/>
}

view Corn() {
  <path class="fruit" d="M32 4c-11 2-12 28-9 44h18c3-16 2-42-9-44z"/>
  <path class="line" d="M29 7q-2 18 0 40m6-40q2 18 0 40M25 14h14m-16 7h18m-18 7h18m-18 7h18"/>
  <path class="green" d="M32 60c16-3 14-22 22-35-16 4-24 17-22 35z"/>
  <path class="pale" d="M34 60C16 59 18 38 10 25c17 5 26 18 24 35z"/>
}

view Sprig() {
  <path class="line" d="M32 61V18"/>
  for y in [0, 14, 28] {
    <path
      class="fruit"
      transform="translate(0 {y})"
      d="M32 27c-10 1-16-4-18-12 10-1 16 4 18 12 2-8 8-13 18-12-2 8-8 13-18 12z"
    />
  }
  <path class="pale" d="M32 21c-6-6-5-13 0-18 5 5 6 12 0 18z"/>
}

view Flower() {
  <path class="green" d="M32 38v24c2-9 9-13 18-12-2 8-9 11-18 11"/>
  for petal in 0..8 {
    <ellipse class="fruit" transform="rotate({petal * 45} 32 24)" cx="32" cy="12" rx="5" ry="9"/>
  }
  <circle class="gold" cx="32" cy="24" r="6.5"/>
}

view Seedling() {
  <path class="line" d="M32 50V28"/>
  <path class="green" d="M32 34C18 36 11 28 10 18c13-1 21 5 22 16z"/>
  <path class="pale" d="M32 29c0-13 9-20 23-19-1 13-9 20-23 19z"/>
  <path class="fruit" d="M12 57q20-18 40 0z"/>
}
