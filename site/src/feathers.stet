import icons { Icon }

// Three feathers, of which those that have been earned are gold.
pub view FeatherRow(earned: Int) {
  <span class="feathers" role="img" aria-label="{earned} of 3 feathers">
    for i in 0..3 {
      <Icon name={icons.feather} class={if i < earned { "earned" } else { "unearned" }}/>
    }
  </span>
}
