import icons { Icon }
import router
import site
import ./editor { Editor }
import ./game
import ./help { Help }
import ./kept_draft
import ./kept_games
import ./kept_results
import ./keys
import ./lesson_log { LessonLog }
import ./maker
import ./ovation { Ovation, DraftOvation }
import ./picker { Picker }
import ./place
import ./rows { Rows }
import ./scene { Scene }
import ./speaker { Speaker, WebAudio }
import ./stage
import ./toolbar { Toolbar }
import ./voyage
import ./voyage_map { VoyageMap }
import ./your_pairs

const config = site.Config { base: "./" }

with Speaker = WebAudio {}

// A new pair is met only by reading that pair from the address.
claim before game.meet(met, _) {
  any router.query(name) returned code { place.named_by(name, code else "") == met.place }
}

// Only recording a match or a made pair, keeping a game or the draft and switching the sound write
// to storage. What they write is only tested.
claim never uses Storage.set except [
  kept_results.record_match,
  your_pairs.record,
  kept_games.keep,
  kept_draft.save_held,
  stage.toggle_sound,
]

type Overlay = map | help

var overlay: Overlay? = none

view Page() {
  live title = if voyage.addressed is none { "Make a pair" } else { game.couple.title() }

  <title>"{@title} · The Albatross Duet"</title>
  <div class="page dark" on.keydown={keys.press(event)}>
    <Masthead/>
    <Scene/>
    <main>
      match voyage.screen {
        :game | :teaching => <Game/>
        :editing => <Editor/>
        :opening => <p class="commentary opening" role="status">"Working out this pair's par…"</p>
      }
      if voyage.addressed is none and kept_draft.has_failed {
        <p class="unkept" role="status">"This browser couldn't keep your draft."</p>
      }
    </main>
    if @overlay == :map { <VoyageMap on.close={@overlay = none}/> }
    if @overlay == :help { <Help on.close={@overlay = none}/> }
  </div>
}

view Game() {
  if game.follows_damaged_link {
    <p class="alert warning" role="alert">
      "That link is damaged, so here's a pair from the colony instead."
    </p>
  }
  <Rows/>
  <Commentary/>
  if game.encounter is some(encounter) and encounter.standing() is some(standing) {
    <Ovation standing={standing} par={encounter.reunion.pair.par()} on.open_map={@overlay = :map}/>
  } else if game.is_won and maker.verdict is :solved(solved) {
    <DraftOvation solved={solved}/>
  } else {
    <Picker/>
  }
  <Toolbar/>
  <LessonLog/>
  if game.is_unkept {
    <p class="unkept" role="status">"This browser couldn't keep your latest move."</p>
  }
}

view Masthead() {
  live whereabouts = if voyage.addressed is some(it) {
    "{it.label()} · {game.couple.shore.label}"
  } else {
    "Make a pair"
  }

  <header class="masthead">
    <hgroup>
      <h1>"The Albatross Duet"</h1>
      <p class="whereabouts">{@whereabouts}</p>
    </hgroup>
    <button class="ghost" aria-label="How to play" on.click={@overlay = :help}>
      <Icon name={icons.circle_question_mark}/><span class="wide-only">"How to play"</span>
    </button>
    <button class="ghost" aria-label="All pairs" on.click={@overlay = :map}>
      <Icon name={icons.map}/><span class="wide-only">"All pairs"</span>
    </button>
    <button
      class="ghost icon"
      aria-label="Sound"
      aria-pressed={stage.is_sound_on}
      on.click={stage.toggle_sound()}
    >
      <Icon name={if stage.is_sound_on { icons.volume_2 } else { icons.volume_x }}/>
    </button>
  </header>
}

view Commentary() {
  <div class="narration">
    <p class="commentary" class.stuck={game.is_stuck} role="status">{game.commentary}</p>
    if game.is_stuck {
      <p class="tip">"No lessons can match them from here. Undo, or start over."</p>
    } else if game.encounter?.reunion.tip is some(tip) and not game.duet.is_matched() {
      <p class="tip">
        {tip}
        if game.rehearsal.lessons.is_empty() and game.encounter?.reunion.opening_tip is some(more) {
          " {more}"
        }
      </p>
    }
  </div>
}
