// Finds and reads the pictures in the files and folders that the user named.
import cores
import file_details
import io
import ./load
import ./netpbm
import ./picture { Photo }

// The same for every name that a file has.
pub type FileId = (Int, Int)

fn id_of(stat: io.Stat) -> FileId { (stat.device, stat.inode) }

pub data Unreadable { name: Text, reason: Text }

pub data Collection {
  photos: List<Photo> = [],
  unreadable: List<Unreadable> = [],
  passed_over: Set<FileId> = Set(),  // links, and files whose names aren't a picture's
}

data Source { name: Text, path: Path, stat: io.Stat }

fn has_picture_extension(name: Str) -> Bool {
  lower = name.lower_ascii()
  [".ppm", ".pgm", ".pnm"].any(extension => lower.ends_with(extension))
}

fn Collection.sources_in(edit self, place: Path) -> List<Source> {
  stat = io.stat(place) else fail io.error(place, :missing)
  if stat.kind != :folder { return [Source { name: place.display(), path: place, stat }] }

  prefix = "{place.display().trim_suffix("/")}/"
  entries = io.walk(place, enter: _ => true, on_failure: (below, e) => {
    @unreadable.push(Unreadable { name: prefix + below, reason: "{e.reason}" })
  })

  var sources = List<Source>()
  for entry in entries {
    if entry.stat.kind == :file and has_picture_extension(entry.name) {
      sources.push(Source { name: prefix + entry.name, path: entry.path, stat: entry.stat })
    } else if entry.stat.kind != :folder {
      _ = @passed_over.add(id_of(entry.stat))
    }
  }

  sources
}

type Outcome = read(Photo) | unreadable(Unreadable)

fn Source.read(self) -> Outcome {
  var buffer = List<u8>()
  picture = load.read_picture(file_details.open_regular_file(@path), edit buffer) catch e {
    reason: Text = match e {
      netpbm.Problem(problem) => problem.message
      io.Error(error) => "{error.reason}"
    }

    return :unreadable(Unreadable { name: @name, reason })
  }

  :read(Photo { name: @name, file_size: @stat.size, picture })
}

// Fails only if one of `places` itself can't be found or listed.
pub fn gather(places: [Path]) -> Collection {
  var collection = Collection {}, sources = List<Source>()
  for place in places { sources.append(collection.sources_in(place)) }

  // Links and overlapping folders lead to one file twice, and it mustn't be called a copy of
  // itself.
  var seen = Set<FileId>()
  sources.retain(source => seen.add(id_of(source.stat)))

  // A fold, since a map would hold every thumbnail twice.
  cores.fold(
    sources,
    :in_order,
    collection,
    source => source.read(),
    (edit total, take outcome) => {
      match take outcome {
        :read(photo) => total.photos.push(photo)
        :unreadable(file) => total.unreadable.push(file)
      }
    },
  )
}
