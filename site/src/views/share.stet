import icons { Icon }
import widgets/dialog
import widgets/toasts
import ../game
import ../links
import ../model/sharing
import ../my_skies

// A sky of the player's has no challenge until they have a record for it.
type Links = for_autumn(Text) | for_sky(antlers: Text, challenge: Text?)

var offered: Links? = none

fn offer_links() {
  @offered = match game.sky {
    none => :for_autumn(links.address_of(:autumn(game.year, game.rules)))
    some(sky) => :for_sky(
      links.address_of(:sky(sky, :antlers(game.rules))),
      sharing.challenge(sky, my_skies.score(sky)).map(link => links.address_of(link)),
    )
  }
}

action copy_link(address: Text, subject: Text) {
  skip if running

  if await Clipboard.write(address) {
    @offered = none
    toasts.show("Copied a link to {subject}.", kind: :success)
  } else {
    toasts.show("This browser wouldn’t copy it, so please copy it by hand.", kind: :warning)
  }
}

pub view Share() {
  <button class="ghost small" aria-label="Share" on.click={offer_links()}>
    <Icon name={icons.link}/>
    <span class="wide-only">"Share"</span>
  </button>
  match @offered {
    some(:for_autumn(address)) => <AutumnLink address={address}/>
    some(:for_sky(antlers, challenge)) => <SkyLinks antlers={antlers} challenge={challenge}/>
    none => {}
  }
}

view AutumnLink(address: Text) {
  <dialog.Dialog aria-label="Share your antlers" on.close={@offered = none}>
    <h2>"Share your antlers"</h2>
    <label>
      "This link opens your rules under this autumn’s sky." <input readonly value={address}/>
    </label>
    <footer>
      <button on.click={@offered = none}>"Close"</button>
      <button class="primary" autofocus on.click={copy_link(address, "these antlers")}>
        "Copy link"
      </button>
    </footer>
  </dialog.Dialog>
}

view SkyLinks(antlers: Text, challenge: Text?) {
  <dialog.Dialog aria-label="Share your sky" on.close={@offered = none}>
    <h2>"Share your sky"</h2>
    <Choice title="My antlers" address={antlers} subject="these antlers">
      "This link opens your sky with your rules."
    </Choice>
    <Choice title="A challenge" address={challenge} subject="this challenge">
      if challenge is none {
        "This needs a record, as the mark to match. First hold this sky with rules of your own."
      } else {
        "This link opens your sky without your rules, and your record is the mark to match."
      }
    </Choice>
    <footer><button on.click={@offered = none}>"Close"</button></footer>
  </dialog.Dialog>
}

view Choice(title: Str, address: Text?, subject: Text, children: view()) {
  <section class="choice" aria-label={title}>
    <h3>{title}</h3>
    <p class="muted">children()</p>
    if address is some(link) {
      <input readonly aria-label="Link to {title}" value={link}/>
    }
    <button
      class="primary"
      aria-label="Copy link to {title}"
      disabled={address is none}
      on.click={copy_link(address else return, subject)}
    >
      "Copy link"
    </button>
  </section>
}
