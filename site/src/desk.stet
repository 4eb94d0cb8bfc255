// The page's state: what the dispatcher has typed, and all that follows from it.
import json { Json }
import storage
import ./notation/cartons { read_cartons }
import ./notation/sheet { read_sheet }
import ./proof/pallet { Pallet }
import ./rules/limits { Limits }
import ./samples { Folder, Job }

// `jobs` has only the folders that have been changed.
data Saved { folder: Folder = :monday, jobs: Map<Folder, Job> = Map(), limits: Limits = Limits {} }
Saved is Json

live saved = storage.slot("desk", Saved {})

pub live folder = @saved.value.folder
pub live job = @saved.value.jobs.get(@folder) else @folder.original()
pub live limits = @saved.value.limits
pub live cartons = read_cartons(@job.cartons)

// The lines above the first heading count as a pallet here, even if they have no layers.
pub live pallets =
  read_sheet(@job.sheet, @cartons, @limits.deck()).map(section => Pallet(section, @limits))

fn save(changed: Job) {
  open = @folder
  @saved.change(it => it.jobs[open] = copy changed)
}

pub fn type_sheet(sheet: Str) { save(Job { ..@job, sheet }) }
