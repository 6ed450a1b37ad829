// The picture at the top of the page: two birds on their shore.
import ./albatross { Albatross }
import ./backdrop { Backdrop, ground }
import ./duet { Bird }
import ./game
import ./pose { Pose }
import ./stage
import ./token { Token }

pub view Scene() {
  // The sun glows brighter as more of the dance is in unison.
  live harmony = F64(game.duet.unison()) / F64(max(game.duet.beats(), 1))

  <div class="scene {game.couple.shore.name}" style.--harmony={@harmony}>
    <svg
      viewBox="-320 0 640 340"
      preserveAspectRatio="xMidYMax meet"
      role="img"
      aria-label="{game.couple.title()}, two albatrosses face to face on {game.couple.shore.label}"
    >
      <Backdrop shore={game.couple.shore}/>
      if game.is_won { <Flock/> }
      for bird in Bird.all { <Dancer bird={bird}/> }
    </svg>
    for bird in Bird.all { <Caption bird={bird}/> }
  </div>
}

// Matched birds stand close, with their bills together, whenever they aren't dancing.
view Dancer(bird: Bird) {
  live motion = stage.motion_of(bird)
  live is_close = game.is_won and not stage.is_performing
  live stance = if @motion is some((gesture, phase)) {
    pose.during(gesture, phase)
  } else {
    Pose {}
  }

  <g transform="translate(0 {ground})">
    <g class="dancer dancer-{bird.name}" class.close={@is_close}>
      <g transform="scale({if bird == :upper { 1 } else { -1 }} 1)">
        <Albatross bird={bird} pose={@stance}/>
      </g>
    </g>
  </g>
}

// Names what a bird is doing, above its back.
view Caption(bird: Bird) {
  live doing = stage.motion_of(bird).map(motion => motion.0)

  if @doing is some(gesture) {
    <div class="caption caption-{bird.name}" key={stage.beat} aria-hidden="true">
      <Token gesture={gesture}/>
    </div>
  }
}

// The rest of the colony flies past to see the match.
view Flock() {
  <g class="flock">
    for i in -4..=4 {
      <g transform="translate({-46 * i.abs() + 7 * i} {84 + 13 * i})">
        <path d="M-15-2q8-6 15 3q7-9 15-3" style.--order={i.abs()}/>
      </g>
    }
  </g>
}
