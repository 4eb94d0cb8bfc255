// The page's state: what the dispatcher has typed, and all that follows from it.
import json { Json }
import storage
import extra/undo { History }
import ./notation/cartons { read_cartons }
import ./notation/sheet { read_sheet }
import ./proof/pallet { Pallet }
import ./proof/transpose
import ./rules/limits { Limits }
import ./rules/swap { Swap }
import ./samples { Folder, Job }

// `jobs` has only the folders that have been changed.
data Saved { folder: Folder = :monday, jobs: Map<Folder, Job> = Map(), limits: Limits = Limits {} }
Saved is Json

// Older pages saved in the local area, which a crash can set back. Her work starts from what's
// there.
var older = json.try_decode<Saved>(Storage.get(:local, "desk") else "") else Saved {}

live saved = storage.slot("desk", @older, area: :unsent, on.outside_change: forget_history())

pub live folder = @saved.value.folder
pub live job = @saved.value.jobs.get(@folder) else @folder.original()
pub live limits = @saved.value.limits
pub live cartons = read_cartons(@job.cartons)

// The lines above the first heading count as a pallet here, even if they have no layers.
pub live pallets =
  read_sheet(@job.sheet, @cartons, @limits.deck()).map(section => Pallet(section, @limits))

fn save(changed: Job) {
  current = @folder
  @saved.change(it => it.jobs[current] = copy changed)
}

pub fn set_limits(changed: Limits) { @saved.change(it => it.limits = copy changed) }

// What Undo brings back. `swaps` has those accepted since the last typing, each with its pallet.
data Version { job: Job, swaps: List<(Size, Swap)> = [] }

var history = History<Version>.new(max_steps: 200)
var swaps = List<(Size, Swap)>()
var last_typed: Moment? = none

live version = Version { job: @job, swaps: @swaps }
pub live can_undo = @history.can_undo()
pub live can_redo = @history.can_redo()

fn show(next: Version) {
  @swaps = next.swaps
  @last_typed = none
  save(next.job)
}

fn step_to(next: Version) {
  @history.record(@version)
  show(next)
}

fn forget_history() {
  @history.clear()
  @swaps.clear()
  @last_typed = none
}

pub fn undo() {
  var earlier = copy @version
  if @history.undo(edit earlier) { show(earlier) }
}

pub fn redo() {
  var later = copy @version
  if @history.redo(edit later) { show(later) }
}

pub fn open(chosen: Folder) {
  if chosen == @folder { return }
  forget_history()
  @saved.change(it => it.folder = chosen)
}

pub live is_changed_sample = @folder != :own and @job != @folder.original()

pub fn restore_sample() {
  if @is_changed_sample { step_to(Version { job: @folder.original() }) }
}

// A burst of typing is one step to Undo.
fn type_job(typed: Job) {
  now = Clock.now()
  is_same_burst = @last_typed is some(before) and now - before < 2s
  if is_same_burst { save(typed) } else { step_to(Version { job: typed }) }
  @last_typed = now
}

pub fn type_sheet(sheet: Str) { type_job(Job { ..@job, sheet }) }
pub fn type_cartons(text: Str) { type_job(Job { ..@job, cartons: text }) }

// Returns false if the lines can't be swapped without changing how the sheet reads.
pub fn accept_swap(pallet: Size, swap: Swap) -> Bool {
  sheet = transpose.accept(@job.sheet, @cartons, @limits, pallet, swap) else return false
  step_to(Version { job: Job { ..@job, sheet }, swaps: @swaps + [(pallet, swap)] })
  true
}

pub fn latest_swap(pallet: Size) -> Swap? {
  @swaps.last_where(made => made.0 == pallet).map(made => made.1)
}

// Undoes a pallet's latest swap, and keeps any that were made since on other pallets.
pub fn undo_swap(pallet: Size) {
  at = @swaps.find_last_where(made => made.0 == pallet) else return
  var kept = @swaps
  (_, swap) = kept.remove(at)
  sheet = transpose.exchange(@job.sheet, @cartons, @limits, pallet, swap)
    else panic("a swap can be made again")
  step_to(Version { job: Job { ..@job, sheet }, swaps: kept })
}
