// What a draft with a solution offers: its link, and a game of it.
import browser
import icons { Icon }
import router
import ./link { Link }
import ./maker
import ./place { Place }

pub view Share(solved: Link) {
  live address = "{window.origin}{router.url.cut('?').0.cut('#').0}{Place.made(solved).address()}"

  // The link that was last to be copied, and whether the browser did it.
  var copied: (Text, Bool)? = none

  action copy_link() {
    restart if running

    text = copy @address
    @copied = (copy text, await Clipboard.write(text))
  }

  <section class="share" aria-label="Its link">
    <p class="address">{@address}</p>
    <p class="copied" role="status">
      if @copied is some((text, is_done)) and text == @address {
        if is_done { "Copied." } else { "This browser wouldn't copy it." }
      }
    </p>
    <button on.click={copy_link()}><Icon name={icons.link}/>"Copy link"</button>
    <button class="primary" on.click={maker.play(solved)}>
      "Play it"<Icon name={icons.arrow_right}/>
    </button>
  </section>
}
