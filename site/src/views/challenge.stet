// Ways to have the same flood surveyed again, by a friend or by her.
import browser
import ../finish { Finish }
import ../game
import ../link
import ../travel

pub view Challenge(finish: Finish) {
  var address = ""
  var notice = ""

  action copy_link() {
    skip if running

    // It's shown whether or not it can be copied.
    @address = "{window.origin}/{link.challenge(game.current_flood, finish.stakes)}"
    @notice = ""
    was_copied = await Clipboard.write(@address)
    @notice = if was_copied { "The link is copied." } else { "Copy this link, and send it." }
    Window.scroll_into_view("link")
  }

  <section>
    <div>
      <button on.click={copy_link()}>"Challenge a friend"</button>
      <button on.click={travel.rematch()}>"Rematch"</button>
    </div>
    <p role="status">{@notice}</p>
    if not @address.is_empty() {
      <textarea id="link" readonly aria-label="Your link" value={@address}></textarea>
    }
  </section>
}
