// Works out where symbolic links lead, as Linux would, even if nothing has the name that they end
// at. Only this module looks outside the folders that she named, and it reads no file's contents.
//
// Paths here are absolute, and have no slash at the end, so the root is "".
import file_details
import io
import system
import ./findings { FileId, id_of_metadata }
import ./folders { Folders }

// `backups` is anything below that folder, and not the folder itself.
pub type Destination = backups | working_folder | elsewhere | unknown

// Where a path ended. It's `stuck` at a name that couldn't be looked at.
type End = reached(path: Text) | stuck(path: Text) | looped

// The two folders are known by their ids, since a second mount, or a disk that ignores case, gives
// a folder more than one path. The sets have the paths at which each has been met.
pub type Resolver {
  work_path: Text,
  work_id: FileId,
  backups_id: FileId,
  work_paths: Set<Text> = Set(),
  backups_paths: Set<Text> = Set(),
  ends: Map<Text, End> = Map(),
}

pub fn Resolver.new(folders: Folders) -> Resolver {
  work_path = folders.work.real_path.trim_suffix("/")
  Resolver {
    work_path,
    work_id: id_of_metadata(file_details.metadata_of(folders.work.opened)),
    backups_id: id_of_metadata(file_details.metadata_of(folders.backups)),
    work_paths: Set.of([Text(work_path)]),
  }
}

// `link` is a path below the working folder.
pub fn Resolver.destination(edit self, link: Str) -> Destination {
  claim never uses files except [
    file_details.metadata,
    file_details.metadata_in,
    file_details.link_target,
    file_details.link_target_in,
    io.Folder.open_to_read,
  ]

  match @resolve("{@work_path}/{link}") {
    // What can't be looked at in the backups is taken to stay there.
    :reached(path) | :stuck(path) if is_below(path, @backups_paths) => :backups
    :reached(path) if @work_paths.has(path) or is_below(path, @work_paths) => :working_folder
    :reached(_) => :elsewhere
    :stuck(_) | :looped => :unknown
  }
}

fn is_below(path: Str, folders: Set<Text>) -> Bool {
  folders.any(folder => path.starts_with("{folder}/"))
}

// `finish` comes after the names of a link's target.
type Step = enter(name: Text) | finish(link: Text)

// The next step is the last.
fn steps_of(path: Str) -> List<Step> { path.split('/').map(name => Step.enter(name)).reversed() }

// Each name is looked at only once, so a chain of any length takes no longer than its links do.
fn Resolver.resolve(edit self, whole_path: Str) -> End {
  var end = End.reached(""), steps = steps_of(whole_path)
  while steps.pop() is some(step) {
    match step {
      :finish(link) => @ends[link] = end
      :enter(name) => if end is :reached(folder) { end = @enter(folder, name, edit steps) }
    }
  }

  end
}

// If the name is a new link, this adds the steps of its target, and returns where those start.
fn Resolver.enter(edit self, folder: Str, name: Str, edit steps: List<Step>) -> End {
  if name == "" or name == "." { return :reached(folder) }
  if name == ".." { return :reached(folder.cut_last('/').0) }

  path = "{folder}/{name}"
  if @ends.get(path) is some(end) { return end }
  link_target = @look_at(path) catch _ { return :stuck(path) }
  target = link_target else {
    @ends[path] = :reached(path)
    return :reached(path)
  }

  @ends[path] = :looped  // This stands if the link is met again before it's finished.
  steps.push(:finish(path))
  steps.append(steps_of(target))
  :reached(if target.starts_with("/") { "" } else { folder })
}

// Linux takes no path of this size or more in one call.
const path_max = 4096

// Returns the target if this is a symbolic link. A Folder can reach a path that's too long, but
// has to be able to list the folder that a link is in, so it's used only for those.
fn Resolver.look_at(edit self, path: Str) -> Text? {
  is_long = path.size >= path_max
  metadata = try if is_long {
    file_details.metadata_in(io.Folder.open_to_read("/"), path[1..])
  } else {
    file_details.metadata(system.any_path(path), follow: false)
  }

  if id_of_metadata(metadata) == @work_id { @work_paths.add(path) }
  if id_of_metadata(metadata) == @backups_id { @backups_paths.add(path) }
  if metadata.kind is not :link { return none }

  system.decode_file_name(
    if is_long {
      file_details.link_target_in(io.Folder.open_to_read("/"), path[1..])
    } else {
      file_details.link_target(system.any_path(path))
    }
  )
}
