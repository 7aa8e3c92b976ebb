// Finds and reads the pictures in the files and folders that the user named.
import cores
import file_details
import io
import ./listing { Batch, FileId, Found, Subfolder, id_of }
import ./load
import ./netpbm
import ./picture { Photo }
import ./source { Source }
import ./spot { Spot, prefix_of }
import ./stamp { Stamp }
import ./trouble { Trouble }

pub data Collection {
  photos: List<Photo> = [],  // in no particular order
  unreadable: List<Trouble> = [],
  passed_over: Set<FileId> = Set(),  // links, and files whose names aren't a picture's
  spots: Spots = Spots {},           // only for a search that has an ASIDE
}

// Every picture name that each file was found under, with the one in the report first.
pub type Spots {
  by_file: Map<FileId, List<Spot>> = Map(),
  seen: Set<(FileId, Text)> = Set(),  // by folder, since several paths can lead to one name
}

fn Spots.add(edit self, place: Path, batch: Batch) {
  for file in batch.files {
    if @seen.add((batch.folder.id, file.name)) {
      name = Spot { top: place, below: batch.folder.below + file.name }
      @by_file.get_or_insert(file.id, []).push(name)
    }
  }
}

pub fn Spots.of(self, id: FileId) -> [Spot] {
  @by_file.get(id) else panic("a file that was found in a folder has a name")
}

// What one core reads at a time: some files in one folder below `place`. If there's no folder, it's
// just `place` itself, which the user named.
data Job { place: Path, folder: Subfolder?, files: List<Found> }

fn Job.source_of(self, file: Found) -> Source {
  folder = @folder else return :named(@place)
  :below(Spot { top: @place, below: folder.below + file.name })
}

fn Job.open_folder(self) -> io.Folder? {
  below = (try @folder).below
  top = io.Folder.open_to_read(@place)
  if below.is_empty() { top } else { top.subfolder(below.trim_suffix("/")) }
}

// The files to read. Links and overlapping folders lead to one file twice, and it mustn't be called
// a copy of itself.
type Plan { jobs: List<Job> = [], seen: Set<FileId> = Set() }
  // Each file that's been seen is read once, however many names it has.
  claim every id: FileId {
    @jobs.sum(job => times_in(job.files, id)) == Int(@seen.has(id))
  }

spec fn times_in(files: [Found], id: FileId) -> Int { files.count(file => file.id == id) }

fn Plan.add_named(edit self, place: Path, take file: Found) {
  claim every id: FileId { @seen.has(id) == ((old @seen).has(id) or id == file.id) }

  if @seen.add(file.id) { @jobs.push(Job { place, folder: none, files: [file] }) }
}

fn Plan.add_batch(edit self, place: Path, take batch: Batch) {
  claim every id: FileId {
    @seen.has(id) == ((old @seen).has(id) or times_in(batch.files, id) > 0)
  }

  files = unseen(take batch.files, edit @seen)
  @jobs.push(Job { place, folder: take batch.folder, files })
}

// Leaves out the files that are in `seen`, and adds the rest to it.
fn unseen(take files: List<Found>, edit seen: Set<FileId>) -> List<Found> {
  claim every id: FileId {
    seen.has(id) == ((old seen).has(id) or times_in(files, id) > 0)
  }

  claim every id: FileId {
    times_in(result, id) == Int(seen.has(id)) - Int((old seen).has(id))
  }

  var fresh = List<Found>()
  fresh.reserve(files.size)
  for at, file in take files {
    invariant every id: FileId {
      seen.has(id) == ((old seen).has(id) or times_in((old files)[..at], id) > 0)
    }

    if seen.add(file.id) { fresh.push(file) }
  }

  fresh
}

// The folders that aren't entered: ASIDE, and those of originals once they've been searched.
data Bounds { has_aside: Bool = false, left_out: List<FileId> = [] }

fn Bounds.new(aside: FileId?) -> Bounds {
  if aside is some(id) { Bounds { has_aside: true, left_out: [id] } } else { Bounds {} }
}

fn Collection.look_in(edit self, place: Path, bounds: Bounds, edit plan: Plan) {
  stat = io.stat(place) else fail io.error(place, :missing)

  // Removing a link frees nothing. It's counted by its own id, as it is inside a folder.
  if stat.kind == :file {
    entry = file_details.metadata(place, follow: false) else fail io.error(place, :missing)
    if entry.kind == :link {
      _ = @passed_over.add((entry.device, entry.inode))
      return
    }
  }

  if stat.kind != :folder {
    return plan.add_named(place, Found { name: place.display(), id: id_of(stat), size: stat.size })
  }

  @look_in_folder(place, bounds, edit plan)
}

fn Collection.look_in_folder(edit self, place: Path, bounds: Bounds, edit plan: Plan) {
  var tree = listing.list_tree(place, bounds.left_out)
  @passed_over.extend(tree.others)
  for folder in tree.unreadable {
    @unreadable.push(Trouble { ..folder, name: prefix_of(place) + folder.name })
  }

  for batch in take tree.batches {
    if bounds.has_aside { @spots.add(place, batch) }
    plan.add_batch(place, batch)
  }
}

// Plans to read all the originals, and returns the places that are left to search.
fn Collection.look_for_originals(
  edit self,
  folders: [Path],
  places: [Path],
  edit bounds: Bounds,
  edit plan: Plan,
) -> List<Path> {
  for folder in folders {
    @look_in_folder(folder, bounds, edit plan)
    bounds.left_out.push(listing.id_of_folder(io.Folder.open_to_read(folder)))
  }

  // A second look at one of those folders could find a picture that the first missed, such as a new
  // one. So the places inside them hold originals too, and the other places don't enter them.
  var elsewhere = List<Path>()
  for place in places {
    if folders.any(folder => io.is_within(place, folder)) {
      @look_in(place, bounds, edit plan)
    } else {
      elsewhere.push(place)
    }
  }

  elsewhere
}

fn Collection.read(
  edit self,
  take source: Source,
  listed: Found,
  own_folder: io.Folder?,
  edit buffer: List<u8>,
) {
  claim @photos.size + @unreadable.size == old @photos.size + old @unreadable.size + 1

  name = source.name()
  (metadata, picture) = {
    file = source.open(own_folder)
    (file_details.metadata_of(file), load.read_picture(file, edit buffer))
  } catch e {
    reason: Text = match e {
      netpbm.Problem(problem) => problem.message
      io.Error(error) => "{error.reason}"
    }

    @unreadable.push(Trouble { name, reason })
    return
  }

  // If another file has taken the name since it was listed, this stamp fits neither.
  stamp = Stamp { ..Stamp(metadata), id: listed.id }
  @photos.push(Photo { name, source, file_size: listed.size, stamp, picture })
}

fn Job.run(self) -> Collection {
  // Each file gives one photo or one message, so a damaged one doesn't stop the rest.
  claim result.photos.size + result.unreadable.size == @files.size

  folder = @open_folder() catch e {
    reason = "{e.reason}"
    return Collection {
      unreadable: @files.map(file => Trouble { name: @source_of(file).name(), reason }),
    }
  }

  var part = Collection {}, buffer = List<u8>()
  part.photos.reserve(@files.size)
  for file in @files { part.read(@source_of(file), file, folder, edit buffer) }
  part
}

// Runs the jobs on all cores. The messages are in the plan's order, whichever job ends first.
fn Plan.run(take self) -> (List<Photo>, List<Trouble>) {
  Plan { jobs, seen } = take self
  var room = List<Photo>()
  room.reserve(seen.size)
  _ = take seen

  // A map would hold every photo twice, and an ordered fold would wait for each large picture.
  var (photos, troubles) = cores.fold(
    List.filled_by(jobs.size, number => number),
    :any_order,
    (room, List<(Int, Trouble)>()),
    number => (number, jobs[number].run()),
    (edit total, take done) => {
      total.0.append(take done.1.photos)
      for file in done.1.unreadable { total.1.push((done.0, file)) }
    },
  )

  troubles.sort_by(((number, _)) => number)
  (photos, troubles.map(((_, file)) => file))
}

// Searches the folders of `originals`, and then `places`. Fails only if one of those itself can't
// be found or listed. Nothing in the folder `aside` is searched or counted.
pub fn gather(places: [Path], aside: FileId? = none, originals: [Path] = []) -> Collection {
  var collection = Collection {}, plan = Plan {}, bounds = Bounds(aside)
  elsewhere = collection.look_for_originals(originals, places, edit bounds, edit plan)
  original_ids = plan.seen
  for place in elsewhere { collection.look_in(place, bounds, edit plan) }

  var (photos, unreadable) = plan.run()
  for edit photo in photos { photo.is_original = original_ids.has(photo.stamp.id) }
  collection.photos = photos
  collection.unreadable.append(unreadable)
  collection
}
