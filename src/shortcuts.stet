// The rule for symbolic links in the working folder, which she calls shortcuts.
import ./destinations { Resolver }
import ./folders { Folders }

// She could change the backups through these links. They're named as in a message, in order.
pub data IntoBackups { links: List<Text> }

// Fails if any of these links in the working folder leads into the backups.
pub fn vet(folders: Folders, links: [Text]) {
  var resolver = Resolver.new(folders), refused = List<Text>()
  for link in links.sorted() {
    if resolver.destination(link) is :backups { refused.push(folders.work.name_of(link)) }
  }

  if not refused.is_empty() { fail IntoBackups { links: refused } }
}
