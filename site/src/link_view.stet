// Links for a friend to open.
import browser
import widgets/toasts
import ./game
import ./rules/link { query_for }
import ./tabs

// The links that have been copied since the page was opened.
var copied = Set<Text>()

pub fn link_to(query: Str) -> Text { "{window.location.origin}{window.location.pathname}{query}" }

pub fn has_copied_derby() -> Bool { @copied.has(link_to(query_for(game.current.derby))) }

pub action copy_link(link: Text, notice: Text) {
  skip if running

  if await Clipboard.write(link) {
    @copied.add(link)
    toasts.show(notice, kind: :success)
  } else {
    toasts.show("This browser wouldn’t copy it. The link is {link}", kind: :error, duration: 0s)
  }
}

// The link to the derby as it stands, under some advice on what to do with it.
pub view LinkToSend(children: view()) {
  var page_address = link_to("")
  live link = "{@page_address}{query_for(game.current.derby)}"

  <div class="link-to-send">
    <p class="advice">children()</p>
    <input readonly aria-label="Link to send" value={@link}/>
    <button class="primary" on.click={if not tabs.catch_up() { copy_link(@link, "Link copied.") }}>
      "Copy link"
    </button>
  </div>
}
