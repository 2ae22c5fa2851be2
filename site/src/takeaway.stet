// The ways to take a song away from the page.
import browser
import icons { Icon }
import widgets/toasts
import ./link
import ./studio

action copy_text(text: Text, what: Text) {
  restart if running

  if await Clipboard.write(text) {
    toasts.show("The {what} is copied.", kind: :success)
  } else {
    toasts.show("This browser wouldn’t copy the {what}.", kind: :error)
  }
}

fn copy_link() {
  copy_text("{window.location.origin}/#{link.fragment(studio.current)}", "link")
}

pub view Takeaway() {
  <section class="step">
    <h2>"Take it to rehearsal"</h2>
    <div class="buttons">
      <button class="small" on.click={copy_link()}><Icon name={icons.link}/>"Copy link"</button>
    </div>
  </section>
}
