// The panel in which the rules are written, and the player's own stars are hung.
import icons { Icon }
import extra/sortable { Sortable }
import widgets/menus
import widgets/tabs
import widgets/toasts
import ../changes
import ../game
import ../history
import ../model/patterns { answers, patterns }
import ../model/rules { Rule, max_rules }
import ../my_records
import ../saved
import ./handles
import ./rule_card { RuleCard }
import ./sky_form { SkyForm }

fn number_of(rule: Rule) -> Int { (game.rules.find_where(it => it.id == rule.id) else 0) + 1 }

// Under a sky of the player's, the panel has either the rules or the stars.
table Part | label: Str {
  rules    | "Rules"
  stars    | "Stars"
}

var part = Part.rules

pub fn show_stars() { @part = :stars }

pub view Editor() {
  live shows_stars = game.sky is not none and @part == :stars

  <aside class="editor" aria-label={if @shows_stars { "My sky’s stars" } else { "Growth rules" }}>
    <Tally/>
    if game.sky is some(sky) {
      <tabs.Tabs
        id="parts"
        class="parts"
        aria-label="What to edit"
        items={Part.all}
        selected={@part}
        on.select={@part = value}
      >
        view label(choice) { {choice.label} }
      </tabs.Tabs>
      <tabs.Panel id="parts" class="part">
        if @shows_stars { <SkyForm key={game.sky_id} sky={sky}/> } else { <Rules/> }
      </tabs.Panel>
    } else {
      <Rules/>
    }
    <footer>
      if @shows_stars {
        <button class="small" on.click={changes.edit_sky(:add_star)}>
          <Icon name={icons.plus}/>
          "Add a star"
        </button>
      } else {
        <button
          class="small"
          disabled={game.rules.size >= max_rules}
          on.click={changes.revise(:add_rule)}
        >
          <Icon name={icons.plus}/>
          "Add a rule"
        </button>
      }
      <Patterns/>
      <button
        class="ghost small icon end"
        aria-label="Undo"
        data-tip="Undo"
        disabled={not history.can_undo}
        on.click={changes.undo()}
      >
        <Icon name={icons.undo_2}/>
      </button>
      <button
        class="ghost small icon"
        aria-label="Redo"
        data-tip="Redo"
        disabled={not history.can_redo}
        on.click={changes.redo()}
      >
        <Icon name={icons.redo_2}/>
      </button>
    </footer>
  </aside>
}

view Rules() {
  <div class="rules" tabindex="-1" on.mount={handles.let_swipes_pass()}>
    <p class="muted">"In each round, every tip follows the first rule that fits it."</p>
    <Sortable
      items={game.rules}
      id={rule => rule.id}
      name={rule => rule.action.move.label}
      label="Rules"
      by_handle_only
      on.move={changes.reorder(value)}
    >
      view row(rule) { <RuleCard rule={rule} number={number_of(rule)}/> }
    </Sortable>
    if game.rules.is_empty() {
      <p class="empty">"With no rules, the stag grows only two buds."</p>
    }
  </div>
}

fn remove(entry: saved.Entry) {
  saved.remove_entry(entry.text)
  toasts.show("Removed those rules from Patterns.")
}

view Patterns() {
  <menus.Menu class="small">
    view label() {
      <Icon name={icons.book_open}/>
      "Patterns"
    }
    for pattern in patterns {
      <menus.MenuItem on.click={changes.adopt(pattern.rules)}>{pattern.name}</menus.MenuItem>
    }
    <hr/>
    if my_records.best is some(best) {
      <menus.MenuItem on.click={changes.adopt(best.rules)}>
        "My best for this {if game.sky is none { "autumn" } else { "sky" }}"
      </menus.MenuItem>
    }
    if game.sky is none {
      <menus.MenuItem on.click={changes.adopt(answers[game.year])}>
        "Show me an answer"
      </menus.MenuItem>
    }
    for index, entry in saved.entries key index {
      <div class="entry" role="none">
        <menus.MenuItem on.click={changes.adopt(entry.rules)}>
          "My earlier rules {index + 1}"
        </menus.MenuItem>
        <menus.MenuItem aria-label="Remove my earlier rules {index + 1}" on.click={remove(entry)}>
          <Icon name={icons.trash}/>
        </menus.MenuItem>
      </div>
    }
  </menus.Menu>
}

view Tally() {
  live used = game.trial.bone_used()
  live ration = game.trial.puzzle.ration
  live reached = game.trial.stages[0].held_count()
  live star_count = game.trial.puzzle.stars.size

  <dl class="tally">
    <div class.short={@used == @ration}>
      <dt>
        if @used == @ration { "Bone has run out" } else { "Bone used" }
      </dt>
      <dd>"{@used} of {@ration}"</dd>
      <dd class="gauge" aria-hidden="true"><i style.width="{100 * @used / @ration}%"></i></dd>
    </div>
    <div class.short={@reached < @star_count}>
      <dt>"Stars within reach"</dt>
      <dd>"{@reached} of {@star_count}"</dd>
      <dd class="gauge" aria-hidden="true">
        <i style.width="{100 * @reached / @star_count}%"></i>
      </dd>
    </div>
  </dl>
}
