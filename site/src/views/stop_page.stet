// The page for one stop: what comes off each pallet, and what that does to the rest.
import ../desk
import ../proof/elevation { Elevation, scenes_at }
import ../proof/itinerary { Call, crushed_before, faults_at, instructions }
import ../proof/pallet { Pallet }
import ../rules/faults { Fault }
import ../rules/stack { Stop }
import ../rules/visit { Visit }
import ./engraving { Engraving }
import ./page_head { PageHead }
import ./plate { MarginNote, OpenPlate }

pub view StopPage(call: Call) {
  kicker = if call.route.is_empty() {
    "On the road"
  } else {
    "Stop {call.stop} of {call.route.size}"
  }

  <PageHead kicker={kicker} title={call.name()}>{call.workload(desk.pallets)}</PageHead>
  for index, pallet in desk.pallets key index {
    if call.is_made_by(pallet) {
      <PalletAtStop pallet={pallet} index={index} stop={call.stop}/>
    }
  }
}

view PalletAtStop(pallet: Pallet, index: Int, stop: Stop) {
  var opened: Fault? = none

  visit = Visit(pallet.load.layers, stop)

  <section class="call" aria-label={pallet.title()} tabindex="-1">
    <div class="work">
      <h3>{pallet.title()}</h3>
      if visit.arriving.is_empty() {
        <p class="aside">"It's empty by now."</p>
      } else if visit.delivered.is_empty() {
        <p class="aside">"It has nothing for this stop, and stays in the van."</p>
      } else {
        <ol class="instructions">
          for row, instruction in instructions(pallet, visit) key row {
            <li><b>{instruction.verb}</b>" {instruction.detail}."</li>
          }
        </ol>
        <Scenes scenes={scenes_at(pallet, stop)}/>
      }
    </div>
    <div class="margin">
      <Warnings pallet={pallet} stop={stop}/>
      faults = faults_at(pallet, stop)
      for row, fault in faults key row {
        <MarginNote pallet={pallet} fault={fault} opened={edit @opened}/>
      }
      if faults.is_empty() and not visit.delivered.is_empty() and pallet.verdict() != :queried {
        <p class="all-clear">
          if visit.side_pile.is_empty() {
            "It comes straight off the top."
          } else {
            "Restacking does no harm here."
          }
        </p>
      }
    </div>
    <OpenPlate pallet={pallet} index={index} opened={edit @opened}/>
  </section>
}

view Warnings(pallet: Pallet, stop: Stop) {
  if pallet.verdict() == :queried {
    <p class="doubt">"This pallet has a query, so there may be more on it than is shown."</p>
  }
  for at in Set.of(crushed_before(pallet, stop).filter_map(fault => fault.layer)) {
    <p class="damage">
      "Already crushed: the {pallet.load.layers[at].carton.name} on line {pallet.line_of(at).number}."
    </p>
  }
}

view Scenes(scenes: [(Text, Elevation)]) {
  // The first scene has every layer, so the others fit its frame.
  frame = (scenes[0].1.width(), scenes[0].1.height())

  <div class="scenes">
    for (caption, drawing) in scenes key caption {
      <figure class="scene">
        <Engraving drawing={drawing} frame={frame}/>
        <figcaption class="aside">{caption}</figcaption>
      </figure>
    }
  </div>
}
