// The left of the desk, where the dispatcher pastes and edits her copy.
import extra/code_view { CodeField, Mark }
import ../desk
import ../notation/tokens { Span }

pub view CopyDesk() {
  <section class="copy screen-only" aria-label="Your copy">
    <Editor
      label="Build sheet"
      text={desk.job.sheet}
      marks={@queried_in_sheet}
      example="Route: Deli, School\n\nPallet A\n8 flour for School\n6 eggs for Deli"
      on.type={desk.type_sheet(value)}
    />
  </section>
}

live queried_in_sheet = desk.pallets.flat_map(pallet => pallet.section.lines.filter_map(line => {
  :query(query) = line.meaning else return none
  some(mark(line.number, query.span))
}))

fn mark(line: Int, span: Span) -> Mark { Mark { line, start: span.start, end: span.end } }

view Editor(label: Str, text: Text, marks: [Mark], example: Str, on.type: Text) {
  var typed = text

  // A swap or an undo changes the text from outside the field.
  task follow_text {
    restart on text

    @typed = text
  }

  <div class="editor">
    <CodeField
      aria-label={label}
      placeholder={example}
      value={edit @typed}
      marks={marks}
      on.input={on.type(@typed)}
    />
  </div>
}
