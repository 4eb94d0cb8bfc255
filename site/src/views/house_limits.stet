// The form for the house limits. A change takes effect as soon as its field is left.
import widgets/dialog
import ../desk
import ../rules/limits { Limits, Setting }

pub view HouseLimits() {
  var refusal = ""
  var restarts = 0

  fn change(setting: Setting, figure: Int) {
    @refusal = ""
    changed = desk.limits.with_setting(setting, figure) else {
      @refusal = "{setting.label} can't be {figure} {setting.unit}, so it's as it was."
      return
    }

    desk.set_limits(changed)
  }

  // The browser's own Undo would add old digits to a figure that the page has put back. So the
  // field starts over instead, from the figure that's in force.
  fn undo_typing(input: TextEvent, setting: Setting) {
    if input.input_type != "historyUndo" { return }
    input.prevent_default()
    @restarts += 1
    Window.focus("limit-{setting.name}")
  }

  action restore() {
    skip if running

    detail = "That replaces all of your own figures, and Undo won't bring them back."
    if await dialog.confirm("Restore the usual limits?", detail: detail, accept: "Restore") {
      @refusal = ""
      desk.set_limits(Limits {})
    }
  }

  for setting in Setting.all key setting {
    <label class="setting">
      <span>{setting.label}<small class="aside">{setting.hint}</small></span>
      <span class="input">
        <input
          key={@restarts}
          id="limit-{setting.name}"
          inputmode="numeric"
          aria-label={setting.label}
          value={desk.limits.get(setting)}
          on.change={change(setting, value)}
          on.beforeinput={undo_typing(event, setting)}
        />
        {setting.unit}
      </span>
    </label>
  }
  <p class="refusal" role="alert">{@refusal}</p>
  <button class="small" disabled={desk.limits == Limits {}} on.click={restore()}>
    "Restore the usual limits"
  </button>
}
