// The left of the desk, where the dispatcher pastes and edits her copy.
import icons { Icon }
import extra/code_view { CodeField, Mark }
import widgets/shortcuts
import widgets/tabs
import widgets/toasts
import ../desk
import ../notation/tokens { Span }
import ./carton_list { CartonList }
import ./house_limits { HouseLimits }

table Drawer | label: Str {
  sheet      | "Sheet"
  cartons    | "Cartons"
  limits     | "House limits"
}

var drawer = Drawer.sheet

pub fn undo() { showing_change(() => desk.undo()) }
pub fn redo() { showing_change(() => desk.redo()) }

// Opens the drawer whose text a step changes, so that nothing is undone out of sight.
fn showing_change(step: fn()) {
  before = copy desk.job
  step()
  if desk.job.cartons != before.cartons { @drawer = :cartons }
  if desk.job.sheet != before.sheet { @drawer = :sheet }
}

pub view CopyDesk() {
  <section class="copy screen-only" aria-label="Your copy">
    <tabs.Tabs
      id="drawers"
      aria-label="Your copy"
      items={Drawer.all}
      selected={@drawer}
      on.select={@drawer = value}
    >
      view label(item) {
        {item.label}
        if item == :cartons and not @queried_in_cartons.is_empty() {
          <span class="badge primary">"{@queried_in_cartons.size} queried"</span>
        }
      }
    </tabs.Tabs>
    <tabs.Panel id="drawers" class="drawer drawer-{@drawer.name}">
      match @drawer {
        :sheet => {
          <p class="hint aside">
            "Paste or type here. Each pallet's first line is its bottom layer."
          </p>
          <Editor
            label="Build sheet"
            text={desk.job.sheet}
            marks={@queried_in_sheet}
            example="Route: Deli, School\n\nPallet A\n8 flour for School\n6 eggs for Deli"
            on.type={desk.type_sheet(value)}
          />
          <Toolbar/>
        }
        :cartons => {
          <p class="hint aside">
            "Give each carton's size, its weight, and what one holds on top."
          </p>
          <Editor
            label="Carton list"
            text={desk.job.cartons}
            marks={@queried_in_cartons}
            example="flour 400x300x200 12kg holds 90kg\neggs 40x30x24 cm 7.5kg holds 12kg"
            on.type={desk.type_cartons(value)}
          />
          <Toolbar/>
          <CartonList entries={desk.cartons.entries}/>
        }
        :limits => <HouseLimits/>
      }
    </tabs.Panel>
  </section>
}

view Toolbar() {
  <div class="toolbar">
    <button class="ghost small" disabled={not desk.can_undo} on.click={undo()}>
      <Icon name={icons.undo_2}/>"Undo"
    </button>
    <button class="ghost small" disabled={not desk.can_redo} on.click={redo()}>
      <Icon name={icons.redo_2}/>"Redo"
    </button>
    <button class="ghost small" disabled={desk.job.sheet.is_empty()} on.click={copy_sheet()}>
      <Icon name={icons.clipboard}/>"Copy sheet"
    </button>
  </div>
}

action copy_sheet() {
  skip if running

  if await Clipboard.write(desk.job.sheet) {
    toasts.show("The sheet is copied.", kind: :success)
  } else {
    toasts.show("This browser wouldn't copy it. Select the text and copy that.", kind: :error)
  }
}

live queried_in_sheet = desk.pallets.flat_map(pallet => pallet.section.lines.filter_map(line => {
  :query(query) = line.meaning else return none
  some(mark(line.number, query.span))
}))

live queried_in_cartons = desk.cartons.entries.filter_map(entry => {
  :query(query) = entry.reading else return none
  some(mark(entry.line + 1, query.span))
})

fn mark(line: Int, span: Span) -> Mark { Mark { line, start: span.start, end: span.end } }

view Editor(label: Str, text: Text, marks: [Mark], example: Str, on.type: Text) {
  var typed = text

  // A swap or an undo changes the text from outside the field.
  task follow_text {
    restart on text

    @typed = text
  }

  // The browser's own history knows nothing of those changes, and would replay old edits on the new
  // text. So every way of reaching it leads to the page's history instead.
  fn take_key(key: KeyEvent) {
    step = step_for_keys(shortcuts.keys_of(key) else "") else return
    key.prevent_default()
    take_step(step)
  }

  fn take_input(input: TextEvent) {
    step = step_for_input(input.input_type) else return on.type(@typed)
    @typed = text
    take_step(step)
  }

  <div class="editor">
    <CodeField
      id="editor"
      aria-label={label}
      placeholder={example}
      value={edit @typed}
      marks={marks}
      on.keydown={take_key(event)}
      on.input={take_input(event)}
    />
  </div>
}

type Step = undo | redo

table step_for_keys(keys: Str) -> Step? {
  "mod+z"                  => :undo
  "mod+shift+z" or "mod+y" => :redo
  else                     => none
}

// The browser's Edit menu sends these.
table step_for_input(input_type: Str) -> Step? {
  "historyUndo" => :undo
  "historyRedo" => :redo
  else          => none
}

// Leaves the cursor just after what the step has changed, so that she can type on from there.
fn take_step(step: Step) {
  before = copy desk.job
  if step == :undo { undo() } else { redo() }
  if desk.job == before { return }
  (was, now) = if @drawer == :sheet {
    (before.sheet, desk.job.sheet)
  } else {
    (before.cartons, desk.job.cartons)
  }

  Window.place_caret("editor", now[..now.size - now.common_suffix(was).size])
}
