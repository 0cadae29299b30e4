// Sends a burned sign to a friend, and receives one.
import browser
import router
import url
import widgets/toasts
import ./camera
import ./link { Link }
import ./menu
import ./play
import ./postcard { Postcard }
import ./recording { Recording }

const scene_styles: Str = embed "../scene.css"

// `url.parse` would refuse the whole address for one stray character, wherever it was.
live query: Text = router.url.cut('#').0.cut('?').1 else ""
pub live received = Link.from_query(@query)

// Someone who has seen the sign burn for real isn't shown it burning down again.
pub var has_watched = false

// An address with no name in it was never a link, and so isn't a damaged one.
task report_damaged_link {
  if url.find_param(@query, "name") is not none and @received is none {
    toasts.show("That link is damaged, so here's a fresh sign.", kind: :warning)
  }
}

pub fn put_away() { router.push("./") }

pub fn watch(recording: Recording) {
  @has_watched = true
  play.watch(recording)
}

// Sets the menu to the sign that a friend sent.
pub fn take_up(card: Postcard) {
  menu.set_name(card.sign.name)
  menu.set_message(card.message)
  put_away()
}

pub fn race(card: Postcard, recording: Recording) {
  take_up(card)
  play.race(:friend, recording)
}

pub action copy_link(link: Link) {
  skip if running

  address = "{window.location.origin}{window.location.pathname}?{link.query()}"
  caveat = if link.is_run_lost { ", but it's only the picture, as the run wasn't kept" } else { "" }
  if await Clipboard.write(address) {
    toasts.show("The link is copied{caveat}. Send it to a friend.", kind: :success)
  } else {
    toasts.show(
      "This browser wouldn't copy it, so here's the link{caveat}: {address}",
      duration: 0s,
    )
  }
}

// The file is the scene as it's drawn, with its styles, so it flickers wherever it's opened.
pub fn save_picture(card: Postcard) {
  scene = document.get_element_by_id("scene") else panic("the scene is always drawn")
  frame = camera.whole_sign(card.course()).view_box()
  picture = """
    <svg xmlns="http://www.w3.org/2000/svg" class="scene finished" viewBox="{frame}" preserveAspectRatio="xMidYMax meet">
    <style>{scene_styles}</style>
    {scene.inner_html}
    </svg>
    """
  Files.download(
    Files.from_bytes("{card.sign.name.replace(" ", "-")}.svg", "image/svg+xml", picture)
  )
}
