// The folders that a check or a repair works with, and the files in them.
import io

pub data Folders { backups: io.Folder, work: io.Folder, spares: List<io.Folder> }

pub type Root = backups | work | spare(Size)

pub data Place { root: Root, path: Text }

pub fn in_snapshot(date: Str, path: Str) -> Place {
  Place { root: :backups, path: "{date}/{path}" }
}

pub data ListedFile { place: Place, stat: io.Stat }

pub fn Folders.at(self, root: Root) -> read io.Folder {
  match root {
    :backups => @backups
    :work => @work
    :spare(index) => @spares[index]
  }
}

pub fn Folders.open(self, place: Place) -> io.File { @at(place.root).open(place.path) }

pub fn Folders.name_of(self, place: Place) -> Text { @at(place.root).name_of(place.path) }

// Lists the regular files below `root`, apart from the backups if they're kept there.
pub fn Folders.list_files<E>(
  self,
  root: Root,
  on_failure: fn(Str, io.Error) fails E | io.Error,
) -> List<ListedFile> {
  folder = @at(root)
  backups_stat = @backups.stat() else fail @backups.error("", :missing)
  entries = folder.walk(
    enter: below => not (folder.stat(below) is some(stat) and stat.is_same_file(backups_stat)),
    on_failure: on_failure,
  )

  entries
    .filter(entry => entry.stat.kind is :file)
    .map(entry => ListedFile { place: Place { root, path: entry.name }, stat: entry.stat })
}
