// One setting's options, as a row of buttons. A blocked one is struck through but not disabled,
// since pressing it is how to ask why.
import widgets/list_keys
import ./choices { Choice, Setting }
import ./explanation
import ./planner
import ./preview
import ./words

const every_option = choices.all_choices()

fn number_of(option: Choice) -> Int { every_option.find(option) else panic("it has them all") }

pub fn focus_option(option: Choice) { Window.focus("option-{number_of(option)}") }

pub view Options(setting: Setting) {
  live options = setting.options()
  live chosen = planner.accepted.plan.chosen(setting)
  live is_in_the_way = explanation.blockers.any(blocker => blocker.settings.has(setting))

  // The arrows only move the focus, so that passing over an option doesn't choose it.
  fn move_focus(key: KeyEvent, from: Size) {
    move = list_keys.move_for(key.key, :row) else return
    to = list_keys.item_after(move, from, @options.size, :stop, _ => true) else return
    key.prevent_default()
    focus_option(@options[to])
    preview.point_at(:option(@options[to]))
  }

  fn select(option: Choice) {
    preview.stop()
    explanation.choose_or_explain(option)
  }

  <div class="options" role="toolbar" aria-label={words.setting_name(setting)}>
    for at, option in @options key at {
      is_blocked = planner.blocked.has(option)
      <button
        id="option-{number_of(option)}"
        class="plain option"
        class.blocked={is_blocked}
        class.wanted={explanation.wanted == option}
        class.in-the-way={@is_in_the_way and option == @chosen}
        tabindex={if option == @chosen { 0 } else { -1 }}
        aria-label={words.choice_name(option)}
        aria-pressed={option == @chosen}
        aria-description={if is_blocked { "Blocked. Select it to hear why." } else { none }}
        on.click={select(option)}
        on.pointermove={if not event.touch { preview.point_at(:option(option)) }}
        on.pointerleave={preview.leave(:option(option))}
        on.blur={preview.leave(:option(option))}
        on.keydown={move_focus(event, at)}
      >
        {words.choice_face(option)}
      </button>
    }
  </div>
}
