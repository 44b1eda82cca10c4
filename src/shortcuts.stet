// The rule for symbolic links in the working folder, which she calls shortcuts.
import ./destinations { Resolver }
import ./folders { Folders }

// She could change the backups through these links. They're named as in a message, in order.
pub data IntoBackups { links: List<Text> }

spec fn lead_nowhere_in_backups(links: [Text]) -> Bool {
  every link in links {
    any Resolver.destination(_, asked) returned destination {
      asked == link and destination is not :backups
    }
  }
}

// The working folder was listed, and none of its links was found to lead into the backups.
pub spec fn were_vetted() -> Bool {
  any Folders.list(root: root) returned listing {
    root is :work and any vet(_, links) returned _ { links == listing.links }
  }
}

// Fails if any of these links in the working folder leads into the backups. Returns the names of
// those that lead out of the working folder or can't be resolved, in order.
pub fn vet(folders: Folders, links: [Text]) -> List<Text> {
  claim if succeeds { lead_nowhere_in_backups(links) }
  claim (fails IntoBackups) == (Resolver.destination returned :backups)

  var resolver = Resolver.new(folders), refused = List<Text>(), unfollowed = List<Text>()
  for link in links.sorted() {
    match resolver.destination(link) {
      :backups => refused.push(folders.work.opened.name_of(link))
      :elsewhere | :unknown => unfollowed.push(folders.work.opened.name_of(link))
      :working_folder => {}
    }
  }

  if not refused.is_empty() { fail IntoBackups { links: refused } }
  unfollowed
}
