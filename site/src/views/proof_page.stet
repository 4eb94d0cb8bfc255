// The first page of the proof: the whole sheet, with notes in the margin.
import ../desk
import ../proof/summary { summarize }
import ./page_head { PageHead }
import ./pallet_proof { PalletProof }

pub view ProofPage() {
  if summarize(desk.pallets) is some(summary) {
    <PageHead kicker="Proof · {desk.folder.title}" title={summary.headline}>
      {summary.detail}
      if desk.pallets.any(pallet => not pallet.faults.is_empty()) {
        <span class="screen-only">" Open a red note for its arithmetic."</span>
      }
    </PageHead>
    for index, pallet in desk.pallets key index { <PalletProof pallet={pallet} index={index}/> }
  } else {
    <PageHead kicker={desk.folder.title} title="Nothing to read yet">
      "Paste a build sheet under Sheet, with one layer to a line and the bottom layer first. "
      "Then paste your cartons' sizes, weights and stacking limits under Cartons."
    </PageHead>
  }
}
