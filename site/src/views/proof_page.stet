// The first page of the proof: the whole sheet, with notes in the margin.
import ../desk
import ./pallet_proof { PalletProof }

pub view ProofPage() {
  <article class="paper">
    for index, pallet in desk.pallets key index { <PalletProof pallet={pallet} index={index}/> }
  </article>
}
