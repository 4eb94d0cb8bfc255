// The page's state: what the dispatcher has typed, and all that follows from it.
import json { Json }
import storage
import extra/undo { History }
import ./notation/cartons { read_cartons }
import ./proof/changes { Change, Changes }
import ./proof/offers
import ./proof/pallet { pallets_in }
import ./proof/relocate { Move }
import ./rules/limits { Limits }
import ./rules/swap { Swap }
import ./samples { Folder, Job }

// `jobs` has only the folders that have been changed.
data Saved { folder: Folder = :monday, jobs: Map<Folder, Job> = Map(), limits: Limits = Limits {} }
Saved is Json

// Older pages saved in the local area, which a crash can set back. Her work starts from what's
// there.
var older = json.try_decode<Saved>(Storage.get(:local, "desk") else "") else Saved {}

live saved = storage.slot("desk", @older, area: :unsent, on.outside_change: forget_history())

pub live folder = @saved.value.folder
pub live job = @saved.value.jobs.get(@folder) else @folder.original()
pub live limits = @saved.value.limits

// By way of its own live value, the carton list is only read again when its text has changed.
live carton_text = @job.cartons
pub live cartons = read_cartons(@carton_text)

// The lines above the first heading count as a pallet here, even if they have no layers.
pub live pallets = pallets_in(@job.sheet, @cartons, @limits)

pub live on_offer = offers.offers(@pallets, @cartons)

fn save(changed: Job) {
  current = @folder
  @saved.change(it => it.jobs[current] = copy changed)
}

pub fn set_limits(changed: Limits) { @saved.change(it => it.limits = copy changed) }

// What Undo brings back. `made` has the swaps and moves that the margin may yet undo.
data Version { job: Job, made: Changes = Changes {} }

var history = History<Version>.new(max_steps: 200)
var made = Changes {}
var last_typed: Moment? = none

live version = Version { job: @job, made: @made }
pub live can_undo = @history.can_undo()
pub live can_redo = @history.can_redo()

fn show(next: Version) {
  @made = next.made
  @last_typed = none
  save(next.job)
}

fn step_to(next: Version) {
  @history.record(@version)
  show(next)
}

fn forget_history() {
  @history.clear()
  @made = Changes {}
  @last_typed = none
}

pub fn undo() {
  var earlier = copy @version
  if @history.undo(edit earlier) { show(earlier) }
}

pub fn redo() {
  var later = copy @version
  if @history.redo(edit later) { show(later) }
}

pub fn open(chosen: Folder) {
  if chosen == @folder { return }
  forget_history()
  @saved.change(it => it.folder = chosen)
}

pub live is_changed_sample = @folder != :own and @job != @folder.original()

pub fn restore_sample() {
  if @is_changed_sample { step_to(Version { job: @folder.original() }) }
}

// A burst of typing is one step to Undo.
fn type_job(typed: Version) {
  now = Clock.now()
  is_same_burst = @last_typed is some(before) and now - before < 2s
  if is_same_burst { show(typed) } else { step_to(typed) }
  @last_typed = now
}

pub fn type_sheet(sheet: Str) {
  before = copy @pallets
  type_job(Version { job: Job { ..@job, sheet }, made: @made })
  if @made != Changes {} { @made = @made.after_typing(before, @pallets) }
}

pub fn type_cartons(text: Str) { type_job(Version { job: Job { ..@job, cartons: text } }) }

// Returns false if the lines can't be swapped without changing how the sheet reads.
pub fn accept_swap(pallet: Size, swap: Swap) -> Bool {
  sheet = offers.accept_swap(@job.sheet, @cartons, @limits, pallet, swap) else return false
  change_sheet(sheet, @made.followed_by(:swap(pallet, swap)))
  true
}

// Returns false if the move is refused, and then nothing has changed.
pub fn accept_move(move: Move) -> Bool {
  (sheet, moved) = offers.accept_move(@job.sheet, @cartons, @limits, move) else return false
  change_sheet(sheet, @made.followed_by(:move(moved)))
  true
}

pub fn latest_change(pallet: Size) -> Change? { @made.latest(pallet) }

// Undoes a pallet's latest swap or move, and keeps what has been done since to other pallets.
pub fn undo_change(pallet: Size) {
  (sheet, kept) = @made.undo(pallet, @job.sheet, @cartons, @limits) else return
  change_sheet(sheet, kept)
}

fn change_sheet(sheet: Str, made: Changes) { step_to(Version { job: Job { ..@job, sheet }, made }) }
