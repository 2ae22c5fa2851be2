// The ways to take a song away from the page.
import browser
import icons { Icon }
import widgets/toasts
import ./chart
import ./link
import ./midi
import ./studio

action copy_text(text: Text, what: Text) {
  restart if running

  if await Clipboard.write(text) {
    toasts.show("The {what} is copied.", kind: :success)
  } else {
    toasts.show("This browser wouldn’t copy the {what}.", kind: :error)
  }
}

fn copy_link() {
  copy_text("{window.location.origin}/#{link.fragment(studio.current)}", "link")
}

fn download_midi() {
  bytes = midi.write(studio.current)
  Files.download(Files.from_bytes("key-change-crane.mid", "audio/midi", bytes))
}

pub view Takeaway() {
  <section class="step">
    <h2>"Take it to rehearsal"</h2>
    <div class="buttons">
      <button class="small" on.click={copy_link()}><Icon name={icons.link}/>"Copy link"</button>
      <button class="small" on.click={copy_text(chart.write(studio.current), "chart")}>
        <Icon name={icons.clipboard}/>"Copy chart"
      </button>
      <button class="small" aria-label="Download MIDI" on.click={download_midi()}>
        <Icon name={icons.download}/>"MIDI"
      </button>
    </div>
  </section>
}
