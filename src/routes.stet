// Follows a path a name at a time, as Linux does, to find all that decides which file it leads to.
import file_details
import io
import system
import unix
import ./stamps { Stamp }

const max_links = 40  // Linux follows no more than this, so opening the path will fail.

pub data FileId { device: Int, inode: Int }

// Returns which file this is, if it has more than one name.
pub fn hard_linked(metadata: unix.Metadata) -> FileId? {
  if metadata.kind != :file or metadata.links < 2 { return none }
  FileId { device: metadata.device, inode: metadata.inode }
}

pub data Route {
  links: List<Stamp> = [],   // Every link that's followed, even one that only another link names.
  folders: List<Text> = [],  // Every folder that's entered, in order, as in ./d or /usr/lib.
  // The whole path as it stands at each link, and at the file. If l leads to d, then l/a has ./l/a
  // and ./d/a.
  spellings: List<Text> = [],
  end: Text = "",               // Where it leads, or would lead if nothing were missing.
  hard_linked: FileId? = none,  // The file there, if it has other names too.
}

// The project's absolute path, with links resolved. Looking it up once for a build won't do, since
// a command or the user may move the project, and the build goes on in its new place. So each step
// looks it up to decide, again just before its commands, and once more to read what they listed.
pub fn project_root() -> Text { io.real_path(".") }

fn names_last_first(path: Str) -> List<Text> {
  names: List<Text> = path.split('/').map(name => copy name)
  names.reversed()
}

fn followed_by(place: Str, ahead: [Text]) -> Text {
  var path: Text = place
  for name in reverse ahead {
    if name is not "" | "." { path.add("/{name}") }
  }

  path
}

// If the path leads nowhere, this is its route as far as it goes.
pub fn of(path: Str) -> Route {
  var route = Route {}, ahead = names_last_first(path)

  // The folder that's been reached, named with no link in it. The root is "".
  var here: Text = if path.starts_with("/") { "" } else { "." }
  while ahead.pop() is some(name) and route.links.size <= max_links {
    match name {
      "" | "." => {}
      ".." if here == "." => {
        // What's above the project depends on where the project is, so go there from the root.
        ahead.append(names_last_first("{project_root()}/.."))
        here = ""
      }
      ".." => here = here.cut_last('/').0
      else => {
        place = "{here}/{name}"
        metadata = file_details.metadata(system.any_path(place), follow: false) else {
          here = place
          break
        }

        if metadata.kind != :folder { route.spellings.push(followed_by(place, ahead)) }
        match metadata.kind {
          :folder => {
            route.folders.push(place)
            here = place
          }
          :link => {
            route.links.push(stamps.of(metadata))
            target = system.decode_file_name(file_details.link_target(system.any_path(place)))
            ahead.append(names_last_first(target))
            if target.starts_with("/") { here = "" }
          }
          else => {
            route.hard_linked = hard_linked(metadata)
            here = place
            break
          }
        }
      }
    }
  }

  route.end = followed_by(here, ahead)
  route
}

// Returns a route's place as a path from the project's folder, which is at `root`, if it's in
// there.
pub fn in_project(place: Str, root: Str) -> Str? {
  place.strip_prefix("./") else (try place.strip_prefix(root.trim_suffix("/"))).strip_prefix("/")
}
