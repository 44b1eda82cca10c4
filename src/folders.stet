// The folders that a check or a repair works with, and the files in them.
import io

pub data Folders { backups: io.Folder, work: WorkingFolder, spares: List<io.Folder> }

pub type WorkingFolder {
  // The program may only read through this.
  pub readonly opened: io.Folder,

  // This is as she gave it. The limits let the program write in one folder below it, for drafts.
  pub readonly path: Path,

  // This is absolute and has no links in it, so her shortcuts are resolved from here.
  pub readonly real_path: Text,
}

pub fn WorkingFolder.open(path: Path) -> WorkingFolder {
  WorkingFolder { opened: io.Folder.open_to_read(path), path, real_path: io.real_path(path) }
}

pub type Root = backups | work | spare(Size)

pub data Place { root: Root, path: Text }

pub fn in_snapshot(date: Str, path: Str) -> Place {
  Place { root: :backups, path: "{date}/{path}" }
}

pub data ListedFile { place: Place, stat: io.Stat }

pub fn Folders.at(self, root: Root) -> read io.Folder {
  match root {
    :backups => @backups
    :work => @work.opened
    :spare(index) => @spares[index]
  }
}

pub fn Folders.open(self, place: Place) -> io.File { @at(place.root).open(place.path) }

pub fn Folders.name_of(self, place: Place) -> Text { @at(place.root).name_of(place.path) }

// The regular files below a folder, and the paths of its symbolic links.
pub data Listing { files: List<ListedFile>, links: List<Text> }

// Lists what's below `root`, apart from the backups if they're kept there.
pub fn Folders.list<E>(
  self,
  root: Root,
  on_failure: fn(Str, io.Error) fails E | io.Error,
) -> Listing {
  claim if succeeds {
    any io.Folder.walk returned entries {
      every entry in entries {
        if entry.stat.kind is :link { result.links.has(entry.name) }
      }
    }
  }

  folder = @at(root)
  backups_stat = @backups.stat() else fail @backups.error("", :missing)
  entries = folder.walk(
    enter: below => not (folder.stat(below) is some(stat) and stat.is_same_file(backups_stat)),
    on_failure: on_failure,
  )

  files = entries
    .filter(entry => entry.stat.kind is :file)
    .map(entry => ListedFile { place: Place { root, path: entry.name }, stat: entry.stat })
  links = entries.filter(entry => entry.stat.kind is :link).map(entry => entry.name)
  Listing { files, links }
}
