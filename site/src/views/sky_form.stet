// The fields for a sky of the player's. One that's refused goes back to what it was.
import icons { Icon }
import widgets/shortcuts
import ../changes
import ../complaints
import ../model/skies { Hung, Sky }

pub view SkyForm(sky: Sky) {
  var is_typing = false

  // A field keeps the keys for Undo and Redo to itself, but only needs them until it's entered.
  fn take_keys(event: KeyEvent) {
    if @is_typing or not event.in_text_field { return }
    keys = shortcuts.keys_of(event) else return
    match keys {
      "mod+z" => changes.undo()
      "mod+shift+z" => changes.redo()
      else => return
    }

    event.prevent_default()
  }

  <div
    class="sky-form"
    tabindex="-1"
    on.input={@is_typing = true}
    on.change={@is_typing = false}
    on.focusout={@is_typing = false}
    on.keydown={take_keys(event)}
  >
    <div class="whole">
      <label>"Name" <input value={sky.name} on.change={changes.edit_sky(:rename(value))}/></label>
      <label>
        "Ration"
        <NumberField
          label="Ration"
          number={sky.ration}
          on.change={changes.edit_sky(:set_ration(value))}
        />
      </label>
    </div>
    <div class="star headings" aria-hidden="true">
      for heading in ["Star", "Across", "Up", "Weight"] { <span>{heading}</span> }
    </div>
    for index, star in sky.stars key index { <StarFields index={index} star={star}/> }
  </div>
}

view StarFields(index: Int, star: Hung) {
  <div class="star" role="group" aria-label="Star {index + 1}">
    <input
      aria-label="Star {index + 1}, name"
      value={star.name}
      on.change={changes.edit_sky(:rename_star(index, value))}
    />
    <NumberField
      label="{star.name}, across"
      number={star.across}
      on.change={changes.edit_sky(:move_star(index, value, star.up))}
    />
    <NumberField
      label="{star.name}, up"
      number={star.up}
      on.change={changes.edit_sky(:move_star(index, star.across, value))}
    />
    <NumberField
      label="{star.name}, weight"
      number={star.weight}
      on.change={changes.edit_sky(:reweigh_star(index, value))}
    />
    <button
      class="ghost small icon"
      aria-label="Remove {star.name}"
      on.click={changes.edit_sky(:remove_star(index))}
    >
      <Icon name={icons.trash}/>
    </button>
  </div>
}

view NumberField(label: Str, number: Int, on.change: Int) {
  <input
    type="number"
    aria-label={label}
    value="{number}"
    on.change={
      if value.to_int() is some(typed) {
        on.change(typed)
      } else {
        complaints.show("That has to be a whole number.")
      }
    }
  />
}
