// One pallet's lines as they were typed, marked up.
import widgets/toasts
import ../desk
import ../notation/headings { read_label }
import ../notation/section { Line }
import ../notation/tokens { Span, without_remark }
import ../proof/elevation { as_built }
import ../proof/pallet { Pallet }
import ../proof/relocate { Move }
import ../rules/faults { Fault }
import ../rules/swap { Swap }
import ../rules/units { kg }
import ./engraving { Engraving }
import ./move_marks { Carets, MoveMade, MoveOffer }
import ./offer_notes { NoOffer }
import ./plate { MarginNote, OpenPlate }
import ./swap_marks { PassedOverSwap, SwapMade, SwapOffer, TranspositionMark }

pub view PalletProof(pallet: Pallet, index: Size) {
  var opened: Fault? = none

  is_pallet = pallet.section.is_pallet()

  <section
    class="pallet"
    class.preamble={not is_pallet}
    aria-label={if is_pallet { pallet.title() } else { "Top of the sheet" }}
    tabindex="-1"
  >
    <div class="vignette">
      if is_pallet {
        <p class="stamp stamp-{pallet.verdict().name}">{pallet.verdict().stamp}</p>
        <Engraving drawing={as_built(pallet)}/>
      }
    </div>
    <MarkedLines pallet={pallet} index={index} opened={edit @opened}/>
    <OpenPlate pallet={pallet} index={index} opened={edit @opened}/>
  </section>
}

view MarkedLines(pallet: Pallet, index: Size, edit opened: Fault?) {
  live offered = desk.on_offer.get(index) else none
  live made = desk.latest_change(index)

  <div class="lines">
    for row, line in pallet.section.lines key row {
      <MarkedLine pallet={pallet} line={line} row={row} opened={edit @opened}>
        if row == 0 and pallet.verdict() == :faulty and @offered is none {
          <NoOffer pallet={pallet}/>
        }
        if row == 0 and @offered is not some(:swap(_)) { <PassedOverSwap pallet={pallet}/> }
        if row == 0 and @made is some(:move(moved)) {
          <MoveMade moved={moved} on.undo={desk.undo_change(index)}/>
        }
        if @made is some(:swap(_, swap)) and pallet.position_of(line) == swap.lower {
          <SwapMade pallet={pallet} swap={swap} on.undo={desk.undo_change(index)}/>
        }
        if @offered is some(:swap(swap)) and pallet.position_of(line) == swap.upper {
          <SwapOffer pallet={pallet} swap={swap} on.accept={accept_swap(index, swap)}/>
        }
        if @offered is some(:move(move)) and pallet.position_of(line) == move.layer {
          <MoveOffer pallet={pallet} move={move} on.accept={accept_move(move)}/>
        }
      </MarkedLine>
    }
    if @offered is some(:swap(swap)) { <TranspositionMark pallet={pallet} swap={swap}/> }
  </div>
}

// The children go in the margin, after the line's own notes.
view MarkedLine(pallet: Pallet, line: Line, row: Int, edit opened: Fault?, children: view()) {
  faults = pallet.faults_on(line)

  <div class="marked-line" style.grid-row={row + 1}>
    <span class="line-number">
      if not line.text.is_blank() { "{line.number}" }
    </span>
    <div class="line">
      <TypedLine line={line} faults={faults}/>
      if gloss(pallet, line) is some(reading) { <p class="gloss aside">{reading}</p> }
      <Carets line={line.number}/>
    </div>
    <div class="margin">
      if line.meaning is :query(query) { <p class="query"><b>"Query. "</b>{query.question}</p> }
      for at, fault in faults key at {
        <MarginNote pallet={pallet} fault={fault} opened={edit @opened}/>
      }
      children()
    </div>
  </div>
}

fn accept_swap(index: Size, swap: Swap) {
  if desk.accept_swap(index, swap) { return }
  toasts.show(
    "Those lines would read differently if swapped, so they're as you typed them.",
    kind: :warning,
  )
}

fn accept_move(move: Move) {
  if desk.accept_move(move) { return }
  toasts.show("That line would read differently if moved, so it's where it was.", kind: :warning)
}

view TypedLine(line: Line, faults: [Fault]) {
  <p
    class="typed"
    class.heading={line.meaning is :heading(_)}
    class.remark={line.meaning is :remark}
  >
    if line.meaning is :query(query) {
      <Underlined text={line.text} span={query.span} kind="query"/>
    } else if faults.first() is some(fault) {
      span = Span {
        start: read_label(line.text).body.start,
        end: without_remark(line.text).trim_end().size,
      }
      <Underlined text={line.text} span={span} kind={fault.kind.name}/>
    } else {
      {line.text}
    }
  </p>
}

view Underlined(text: Str, span: Span, kind: Literal) {
  {text[..span.start]}
  <mark class="under-{kind}">{span.of(text)}</mark>
  {text[span.end..]}
}

// What a line was taken to mean, so that a misreading can be seen.
fn gloss(pallet: Pallet, line: Line) -> Text? {
  match line.meaning {
    :layer(layer, _) => {
      source = pallet.section.stop_line(line).map(it => ", from line {it.number}") else ""
      "{layer.count} × {layer.carton.name}, {kg(layer.weight())}, stop {layer.stop}{source}"
    }
    :route(stops) => List.filled_by(stops.size, at => "{at + 1} {stops[at].text}").join(" · ")
    :heading(_) => {
      (height, weight) = (pallet.load.height(pallet.limits), pallet.load.weight(pallet.limits))
      caveat = if pallet.verdict() == :queried { ", without what's queried" } else { "" }
      "{pallet.load.deck.describe()}, {height} mm tall, {kg(weight)}{caveat}"
    }
    :remark | :query(_) => none
  }
}
