// The sky, the sea and the land behind the birds. The middle of the picture is at x = 0, and the
// scenery runs far out on both sides, so that it fills a window of any width.
import ./reunion { Shore }

pub const ground = 306
const horizon = 232

pub view Backdrop(shore: Shore) {
  <defs>
    <radialGradient id="glow">
      <stop offset="0.2" class="glow-stop" stop-opacity="0.75"/>
      <stop offset="1" class="glow-stop" stop-opacity="0"/>
    </radialGradient>
    <linearGradient id="water" x2="0" y2="1">
      <stop offset="0" class="far-water"/>
      <stop offset="1" class="near-water"/>
    </linearGradient>
  </defs>
  <Sky/>
  <g transform="translate(0 {horizon})">
    <Land shore={shore}/>
    <Sea/>
  </g>
  <Cliff/>
}

view Sky() {
  <g class="stars">
    for i in 0..90 {
      <circle cx={i * 1499 % 2200 - 1100} cy={i * i * 37 % 190} r={0.7 + F64(i % 3) * 0.35}/>
    }
  </g>
  <circle class="halo" cy="196" r="250" fill="url(#glow)"/>
  <circle class="sun" cy="196" r="66"/>
  <g class="clouds">
    for i in 0..12 {
      <path
        transform="translate({i * 271 - 1480} {70 + i * 53 % 110})"
        d="M0 0h170q-8-13-34-11q-14-17-44-11q-20 1-28 12q-44-6-64 10Z"
      />
    }
  </g>
}

// Each shore's skyline stands on y = 0.
view Land(shore: Shore) {
  <g class="land">
    match shore {
      :midway => {
        <path d="M-760 0q90-20 220-16t230 16ZM330 0q110-17 240-13t190 13Z"/>
        for x in [-560, -516, -430, 470, 520] { <Palm x={x}/> }
      }
      :espanola => <path d="M-860 0l250-62 34-26 40 5 30-4 60 44 190 43ZM290 0l22-34 150-8 26-14 300 8 90 48Z"/>
      :taiaroa => {
        <path d="M270 0l40-50q60-34 170-38t500 88ZM-900 0q200-70 380-44t200 44Z"/>
        <path class="pale" d="M404-78l4-46h14l4 46Z"/>
        <path d="M404-134l11-11 11 11Z"/>
        <rect class="lamp" x="408" y="-134" width="14" height="10"/>
      }
      :south_georgia => {
        <path d="M-980 0l220-96 70 36 130-96 90 92 60-34 150 98ZM270 0l130-84 50 26 110-84 120 92 80-40 220 90Z"/>
        <path
          class="pale"
          d="M-560-156l46 47-26-8-14 20-20-24-44 8ZM560-142l56 43-34-6-16 20-18-22-40 5ZM400-84l32 17-26 2-10 10-26-10Z"
        />
      }
    }
  </g>
}

view Palm(x: Int) {
  <path
    class="palm"
    transform="translate({x} -10) scale({0.8 + F64(x.abs() % 7) * 0.07})"
    d="M0 0q2-22 8-38m0 0q-12-8-22 2m22-2q-6-12-17-11m17 11q6-13 17-9m-17 9q14-4 20 7"
  />
}

view Sea() {
  <rect x="-3000" width="6000" height="110" fill="url(#water)"/>
  <g class="glitter">
    for i in 0..7 {
      <path d="M{i * 29 % 23 - 72 + i * 6} {4 + i * 8}h{124 - i * 13}" style.--order={i}/>
    }
  </g>
  <g class="ripples">
    for i in 0..44 {
      <path d="M{i * 587 % 2400 - 1200} {8 + i * 23 % 58}h{22 + i * 7 % 30}"/>
    }
  </g>
}

view Cliff() {
  <path
    class="turf"
    d="M-3000 322H-900Q-560 322-380 302Q-200 284 0 286T380 300Q560 322 900 322H3000V400H-3000Z"
  />
  <path class="soil" d="M-3000 334H-700Q-300 318 0 320T700 334H3000V400H-3000Z"/>
  for x in [-640, -470, -352, -318, 310, 368, 500, 690] {
    <path
      class="tussock"
      transform="translate({x} {ground - 12 + x.abs() / 22})"
      d="M0 0q-4-16-16-22M0 0q-1-20-6-30M0 0q2-20 7-28M0 0q7-13 18-18"
    />
  }
}
