// One setting's options, as a row of buttons. A blocked one is struck through but not disabled,
// since pressing it is how to ask why.
import page
import widgets/list_keys
import ./choices { Setting }
import ./planner
import ./words

pub view Options(setting: Setting) {
  var id = page.uuid()
  live options = setting.options()
  live chosen = planner.accepted.plan.chosen(setting)

  // The arrows only move the focus, so that passing over an option doesn't choose it.
  fn move_focus(key: KeyEvent, from: Size) {
    move = list_keys.move_for(key.key, :row) else return
    to = list_keys.item_after(move, from, @options.size, :stop, _ => true) else return
    key.prevent_default()
    Window.focus("option-{@id}-{to}")
  }

  <div class="options" role="toolbar" aria-label={words.setting_name(setting)}>
    for at, option in @options key at {
      is_blocked = planner.blocked.has(option)
      <button
        id="option-{@id}-{at}"
        class="plain option"
        class.blocked={is_blocked}
        tabindex={if option == @chosen { 0 } else { -1 }}
        aria-label={words.choice_name(option)}
        aria-pressed={option == @chosen}
        aria-description={if is_blocked { "Blocked. Select it to hear why." } else { none }}
        on.click={planner.select(option)}
        on.keydown={move_focus(event, at)}
      >
        {words.choice_face(option)}
      </button>
    }
  </div>
}
