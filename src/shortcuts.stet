// The rule for symbolic links in the working folder, which she calls shortcuts.
import ./destinations { Resolver }
import ./folders { Folders }

// She could change the backups through these links. They're named as in a message, in order.
pub data IntoBackups { links: List<Text> }

// Fails if any of these links in the working folder leads into the backups. Returns the names of
// those that lead out of the working folder or can't be resolved, in order.
pub fn vet(folders: Folders, links: [Text]) -> List<Text> {
  var resolver = Resolver.new(folders), refused = List<Text>(), unfollowed = List<Text>()
  for link in links.sorted() {
    match resolver.destination(link) {
      :backups => refused.push(folders.work.name_of(link))
      :elsewhere | :unknown => unfollowed.push(folders.work.name_of(link))
      :working_folder => {}
    }
  }

  if not refused.is_empty() { fail IntoBackups { links: refused } }
  unfollowed
}
