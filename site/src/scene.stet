// The picture at the top of the page: two birds on their shore.
import ./albatross { Albatross }
import ./backdrop { Backdrop, ground }
import ./duet { Bird }
import ./game
import ./pose { Pose }

pub view Scene() {
  // The sun glows brighter as more of the dance is in unison.
  live harmony = F64(game.duet.unison()) / F64(max(game.duet.beats(), 1))

  <div class="scene {game.reunion.shore.name}" style.--harmony={@harmony}>
    <svg
      viewBox="-320 0 640 340"
      preserveAspectRatio="xMidYMax meet"
      role="img"
      aria-label="{game.reunion.title()}, two albatrosses face to face on {game.reunion.shore.label}"
    >
      <Backdrop shore={game.reunion.shore}/>
      for bird in Bird.all { <Dancer bird={bird}/> }
    </svg>
  </div>
}

view Dancer(bird: Bird) {
  live side = if bird == :upper { -1 } else { 1 }

  <g class="dancer-{bird.name}" transform="translate({@side * 152} {ground})">
    <g transform="scale({-@side} 1)"><Albatross bird={bird} pose={Pose {}}/></g>
  </g>
}
