// A note in the margin, and the plate that it opens: its arithmetic beside a side view.
import icons { Icon }
import ../proof/elevation { illustrate }
import ../proof/note { Note }
import ../proof/pallet { Pallet }
import ../rules/faults { Fault }
import ../rules/stack { Layer }
import ../rules/units { Footprint }
import ./engraving { Engraving }

pub view MarginNote(pallet: Pallet, fault: Fault, edit opened: Fault?) {
  live note = Note(pallet, fault)
  live is_open = @opened is some(other) and other.is_same_as(fault)

  <button
    class="plain note"
    aria-expanded={@is_open}
    on.click={@opened = if @is_open { none } else { fault }}
  >
    <b>"{@note.headline}: "</b>
    {with_units_attached(@note.remark)}
  </button>
}

// A no-break space keeps each unit on the same line as its figure.
fn with_units_attached(text: Str) -> Text {
  text.replace(" kg", "\u{a0}kg").replace(" mm", "\u{a0}mm")
}

// The plate follows its fault's figures as the sheet is edited, and goes once that's mended.
// `index` tells one pallet's plate from another's.
pub view OpenPlate(pallet: Pallet, index: Int, edit opened: Fault?) {
  task bring_into_view {
    restart on @opened

    if @opened is not none { Window.scroll_into_view("plate-{index}") }
  }

  chosen = @opened else return
  fault = pallet.faults.first_where(it => it.is_same_as(chosen)) else return

  <Plate pallet={pallet} fault={fault} index={index} on.close={@opened = none}/>
}

view Plate(pallet: Pallet, fault: Fault, index: Int, on.close) {
  (note, drawing) = (Note(pallet, fault), illustrate(pallet, fault))

  <div class="plate" id="plate-{index}" role="group" aria-label="The arithmetic">
    <figure>
      <Engraving drawing={drawing} has_captions/>
      <figcaption class="aside">
        if drawing.deck is none { "The pile beside {pallet.title()}" } else { {pallet.title()} }
        if drawing.is_across { ", from the end. " } else { ", from the side. " }
        "The numbers are stops."
      </figcaption>
    </figure>
    <div class="reckoning">
      <h3>{note.headline}</h3>
      <dl class="working">
        for row, step in note.working key row {
          <div class="step-{step.role.name}"><dt>{step.label}</dt><dd>{step.figure}</dd></div>
        }
      </dl>
      if fault.kind is :overhang | :ledge and fault.layer is some(at) {
        <Plan layer={pallet.load.layers[at]} deck={pallet.load.deck}/>
      }
      if pallet.verdict() == :queried {
        <p class="aside">"This leaves out the lines that are queried."</p>
      }
    </div>
    <button
      class="ghost icon small close screen-only"
      aria-label="Close the arithmetic"
      on.click={on.close()}
    >
      <Icon name={icons.x}/>
    </button>
  </div>
}

// The layer from above, to show how its cartons were taken to lie.
view Plan(layer: Layer, deck: Footprint) {
  laid = layer.footprint()
  (length, width) = (max(laid.length, deck.length) + 40, max(laid.width, deck.width) + 40)

  <figure class="plan">
    <svg
      role="img"
      aria-label="The layer from above"
      viewBox="{-length / 2} {-width / 2} {length} {width}"
    >
      <rect
        class="boards"
        x={-deck.length / 2}
        y={-deck.width / 2}
        width={deck.length}
        height={deck.width}
      />
      for at, spot in layer.layout.spots() key at {
        <rect
          class="spot"
          x={spot.x - laid.length / 2}
          y={spot.y - laid.width / 2}
          width={spot.length}
          height={spot.width}
        />
      }
    </svg>
    <figcaption class="aside">"The best pattern of rows, seen from above on the deck."</figcaption>
  </figure>
}
