import icons { Icon }
import widgets/dialog

pub view Help() {
  var is_open = false

  <button class="ghost small" aria-label="How to play" on.click={@is_open = true}>
    <Icon name={icons.circle_question_mark}/>
    <span class="wide-only">"How to play"</span>
  </button>
  if @is_open {
    <dialog.Sheet side={:right} class="help" aria-label="How to play" on.close={@is_open = false}>
      <header>
        <h2>"How to play"</h2>
        <button class="ghost icon" aria-label="Close" on.click={@is_open = false}>
          <Icon name={icons.x}/>
        </button>
      </header>
      <p>
        "Write rules that put a tip under every star, on branches strong enough to bear them. "
        "Point at any branch or star to see its figures, or tab to the picture and use the arrow keys."
      </p>
      <Laws/>
      <Glossary/>
      <OwnSkies/>
    </dialog.Sheet>
  }
}

view Laws() {
  <h3>"Growing"</h3>
  <p>
    "Antlers grow in rounds. Each tip follows the first rule that fits it and can be carried out, "
    "and rests if there’s none. To extend or bend is to grow one hand, which costs its girth in "
    "bone. To thicken costs one unit, and adds one to the girth of the tip and of what grows from "
    "it, up to 8. Growth stops when the bone runs out."
  </p>
  <p>
    "A fork in two makes both arms one girth thinner. A tine has half the girth, rounded up, and "
    "leaves the branch that it comes from as thick as before."
  </p>
  <h3>"Bearing"</h3>
  <p>
    "Each star rests on the nearest tip in the half circle beneath it, and the number on it is its "
    "weight in stones. It bends every branch down to the skull, by its weight times its sideways "
    "distance. A branch’s strength is 3 × girth × girth."
  </p>
  <h3>"Breaking"</h3>
  <p>
    "The most overloaded branch breaks, and takes all that grew from it. Its stars slip to other "
    "tips within reach, or fall. The sky is held if every star has a tip at the end."
  </p>
}

view Glossary() {
  <h3>"Words in the rules"</h3>
  <dl>
    <dt>"Length"</dt>
    <dd>"Hands grown since the last fork."</dd>
    <dt>"Forks"</dt>
    <dd>"How many times the tip has turned off at a fork."</dd>
    <dt>"Main beam"</dt>
    <dd>"The line from the skull that has never turned off. A fork in two ends it."</dd>
    <dt>"Inner, outer"</dt>
    <dd>"The way that the tip last turned off."</dd>
    <dt>"Height"</dt>
    <dd>"Hands above the skull."</dd>
    <dt>"Spread"</dt>
    <dd>"Hands to either side of the skull."</dd>
    <dt>"Lean"</dt>
    <dd>"Degrees from straight up."</dd>
    <dt>"Loose star"</dt>
    <dd>"One with no tip within reach. It’s drawn in blue."</dd>
  </dl>
}

view OwnSkies() {
  <h3>"Hanging your own sky"</h3>
  <p>
    "Under My skies, New sky copies the stars and ration on show. Keep as many as you like, and "
    "delete one with its bin. The seven autumns can’t be edited."
  </p>
  <p>
    "Drag a star about the picture, or type its place under Stars, beside Rules. There you can also "
    "add, remove, rename and reweigh stars, rename the sky and set its ration. Lines join the stars "
    "in order. Undo and Redo cover every edit, and Escape calls off a drag."
  </p>
  <p>
    "A sky has 2 to 12 stars, and a ration of 20 to 400. Stars weigh 1 to 9. They hang at whole "
    "hands, from −11 to 11 across and 3 to 13 up, at least two hands apart. Names have 1 to 24 "
    "characters, and each star needs its own. An edit that would break a limit changes nothing."
  </p>
  <h3>"Records and challenges"</h3>
  <p>
    "Two skies are the same if they have the same ration, and the same places and weights in the "
    "same order. Names don’t count. Your record shows in My skies, and as My best under Patterns, "
    "for any sky of yours that’s the same. So it goes when you change the stars, and returns when "
    "you change them back. The autumns’ records are separate."
  </p>
  <p>
    "When you change only the ration, by its field, Undo or Redo, your record comes along with the "
    "same figure, if that’s no more than the new ration. The ration that you leave keeps it too, "
    "and if the new one has a record, the lower stays. No other edit brings a record along, and nor "
    "does opening a link."
  </p>
  <p>
    "If your record’s antlers were still growing when the bone ran out, it stays behind when you "
    "raise the ration, since more bone would grow other antlers. Let the sky settle on those to set "
    "a new record."
  </p>
  <p>
    "Share has two links to your sky. My antlers carries your rules, which are only borrowed, and "
    "earn your friend nothing. A challenge carries no rules, but has your record as the mark to "
    "match, so you need a record first. Opening either adds the sky to My skies, or shows the "
    "oldest there that’s the same."
  </p>
  <p>
    "A mark belongs to any sky that’s the same, so it stays with the ration that your friend set. "
    "Of two marks the lower stays. A record at or below it earns a gold star, and without a mark "
    "there’s no gold. If someone has edited a link by hand, its mark can’t be checked."
  </p>
}
