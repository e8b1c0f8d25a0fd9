// One rule, as a sentence whose parts can be changed.
import icons { Icon }
import ../changes
import ../game
import ../model/rules { Action, Condition, Move, Rule, Scale, Test, Unit, max_conditions }
import ./slider { Slider }
import ./viewport { spotlight }

pub view RuleCard(rule: Rule, number: Int) {
  live name = "Rule {number}"
  live bone = game.trial.growth.bone_spent_by(rule.id)

  <div
    class="rule"
    role="group"
    aria-label={@name}
    on.pointerenter={spotlight(rule.id)}
    on.pointerleave={spotlight(none)}
    on.focusin={spotlight(rule.id)}
    on.focusout={spotlight(none)}
  >
    <div class="rule-head">
      <strong>{@name}</strong>
      <span class="spent">
        if @bone > 0 { "spends {@bone} bone" } else if rule.action.move != :rest { "never used" }
      </span>
      if rule.conditions.size < max_conditions {
        <button
          class="ghost small"
          aria-label="Add a condition to rule {number}"
          on.click={changes.revise(:add_condition(rule.id))}
        >
          <Icon name={icons.plus}/>
          if rule.conditions.is_empty() { "if" } else { "and" }
        </button>
      }
      <button
        class="ghost small icon"
        aria-label="Delete rule {number}"
        on.click={
          spotlight(none)
          changes.revise(:remove_rule(rule.id))
        }
      >
        <Icon name={icons.trash}/>
      </button>
    </div>
    for position, condition in rule.conditions key position {
      <ConditionLine
        name="{@name}, condition {position + 1}"
        word={if position == 0 { "If" } else { "and" }}
        condition={condition}
        on.change={changes.revise(:set_condition(rule.id, position, value))}
        on.slide={changes.slide("{rule.id} {position}", :set_condition(rule.id, position, value))}
        on.remove={changes.revise(:remove_condition(rule.id, position))}
      />
    }
    <ActionLine
      name="{@name}, move"
      word={
        if not rule.conditions.is_empty() { "then" } else if number > 1 { "Else" } else { "Just" }
      }
      action={rule.action}
      on.change={changes.revise(:set_action(rule.id, value))}
      on.slide={changes.slide("{rule.id} move", :set_action(rule.id, value))}
    />
  </div>
}

view ConditionLine(
  name: Str,
  word: Str,
  condition: Condition,
  on.change: Condition,
  on.slide: Condition,
  on.remove,
) {
  <div class="clause">
    <span class="word">{word}</span>
    <select aria-label={name} value={condition.test} on.change={on.change(Condition(value))}>
      for test in Test.all { <option value={test.name}>{test.label}</option> }
    </select>
    <Amount
      name={name}
      scale={condition.test.scale}
      amount={condition.amount}
      on.slide={on.slide(Condition { test: condition.test, amount: value })}
    />
    <button class="ghost small icon" aria-label="Remove {name}" on.click={on.remove()}>
      <Icon name={icons.x}/>
    </button>
  </div>
}

view ActionLine(name: Str, word: Str, action: Action, on.change: Action, on.slide: Action) {
  <div class="clause move">
    <span class="word">{word}</span>
    <select aria-label={name} value={action.move} on.change={on.change(Action(value))}>
      for move in Move.all { <option value={move.name}>{move.label}</option> }
    </select>
    <Amount
      name={name}
      scale={action.move.scale}
      amount={action.amount}
      on.slide={on.slide(Action { move: action.move, amount: value })}
    />
  </div>
}

view Amount(name: Str, scale: Scale, amount: Int, on.slide: Int) {
  if not scale.is_adjustable() { return }
  <Slider
    key={scale}
    aria-label="{name}, amount"
    aria-valuetext={measure(amount, scale.unit)}
    min={scale.low}
    max={scale.high}
    position={amount}
    on.slide={if scale.has(value) { on.slide(value) }}
  />
  <span class="amount">{measure(amount, scale.unit)}</span>
}

fn measure(amount: Int, unit: Unit) -> Text {
  match unit {
    :plain => "{amount}"
    :hands => amount.with_noun("hand", "hands")
    :degrees => "{amount}°"
  }
}
