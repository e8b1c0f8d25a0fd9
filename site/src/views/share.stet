import icons { Icon }
import widgets/dialog
import widgets/toasts
import ../game
import ../links

pub view Share() {
  var link: Text? = none

  action copy_link(address: Text) {
    skip if running

    if await Clipboard.write(address) {
      @link = none
      toasts.show("Copied a link to these antlers.", kind: :success)
    } else {
      toasts.show("This browser wouldn’t copy it, so please copy it by hand.", kind: :warning)
    }
  }

  <button
    class="ghost small"
    aria-label="Share"
    on.click={@link = links.address_of(game.year, game.rules)}
  >
    <Icon name={icons.link}/>
    <span class="wide-only">"Share"</span>
  </button>
  if @link is some(address) {
    <dialog.Dialog aria-label="Share your antlers" on.close={@link = none}>
      <h2>"Share your antlers"</h2>
      <label>
        "This link opens your rules under this autumn’s sky." <input readonly value={address}/>
      </label>
      <footer>
        <button on.click={@link = none}>"Close"</button>
        <button class="primary" autofocus on.click={copy_link(address)}>"Copy link"</button>
      </footer>
    </dialog.Dialog>
  }
}
