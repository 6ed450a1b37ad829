// The drawing of one bird. It faces right, with its feet at the origin.
import ./duet { Bird }
import ./pose { Pose }

const body =
  "M-116-60C-84-92-30-118 14-116C46-114 63-92 58-69C52-41 22-25-12-27C-50-29-82-46-116-60Z"

const belly = "M-104-55C-60-44 20-28 58-69C52-41 22-25-12-27C-46-29-76-43-104-55Z"
const wing = "M18-103C-2-128-66-112-148-62C-98-55-48-45-12-57C10-64 27-86 18-103Z"
const feathers = "M-128-65Q-80-70-44-86M-98-60Q-56-64-24-84M-64-56Q-30-60-6-80"

pub view Albatross(bird: Bird, pose: Pose) {
  <g class="albatross {bird.name}">
    <ellipse class="shadow" cx="-14" cy="2" rx="76" ry="7"/>
    for x in [-16, 6] {
      <path class="leg" d="M{x} 0L{x - 3} {-36.0 - pose.tiptoe}"/>
      <path class="foot" d="M{x - 4} -4L{x + 27} -1L{x + 19} 2L{x + 22} 5L{x - 5} 3Z"/>
    }
    <g class="breathing">
      <g class="torso" transform="translate(0 {-pose.tiptoe}) rotate({pose.lean} 0 -45)">
        <Wing angle={104.0 * pose.wings} reach={1.0 + 0.15 * pose.wings} is_far={true}/>
        <path class="tail" d="M-90-72L-132-50L-84-47Z"/>
        <path class="plumage" d={body}/>
        <path class="neck" d={neck(pose)}/>
        <path class="belly" d={belly}/>
        <Wing angle={50.0 * pose.wings} reach={1.0 + 0.4 * pose.wings} is_far={false}/>
        <Head pose={pose}/>
      </g>
    </g>
  </g>
}

fn neck(pose: Pose) -> Text {
  "M30 -84Q{22.0 + pose.head_x * 0.22} {-60.0 + pose.head_y * 0.42} {pose.head_x - 3.0} {pose.head_y + 1.0}"
}

// A wing turns about the shoulder, and grows longer as it opens.
view Wing(angle: F64, reach: F64, is_far: Bool) {
  <g
    class="wing"
    class.far={is_far}
    transform="translate(8 -90) rotate({angle}) scale({reach} 1) translate(-8 90)"
  >
    <path d={wing}/>
    <path class="feathers" d={feathers}/>
  </g>
}

view Head(pose: Pose) {
  <g class="head" transform="translate({pose.head_x} {pose.head_y}) rotate({pose.tilt})">
    <path class="lower-bill" d="M18 3L70 4Q72 8 66 10L18 12Z" transform="rotate({pose.gape} 18 5)"/>
    <path
      class="plumage"
      d="M-24 2C-24-16-8-23 6-21C16-20 23-13 27-7L25 12C16 19 6 22-4 22C-16 21-24 14-24 2Z"
    />
    <path class="bill" d="M25-8Q44-3 60-5Q76-7 76 11Q71 4 62 4L21 5Z"/>
    <path class="bill-tip" d="M60-5Q76-7 76 11Q71 4 62 4Z"/>
    <ellipse class="cheek" cx="7" cy="1" rx="12" ry="8"/>
    <path class="brow" d="M-1-3Q8-13 17-6Q9-4-1-3Z"/>
    <circle class="eye" cx="10" cy="-5" r="3.6"/>
    <circle class="glint" cx="11.2" cy="-6.2" r="1.1"/>
  </g>
}
