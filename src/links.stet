// Finds the links that lead out of the frames' folder. The runtime is what refuses to follow them,
// but it prints advice for a programmer when it does, so they're read here without being followed.
import file_details
import io
import system
import unix { FileInfo }

// No system follows more links than this in one path.
const max_links = 64

pub type Folder { path: Path, real: List<Text>, known_subfolders: Set<Text> = Set() }

pub fn Folder.new(path: Path) -> Folder { Folder { path, real: names_in(io.real_path(path)) } }

type Destination =
  | inside
  | broken                                       // A name is missing, or the links form a loop.
  | outside(absolute_targets: List<List<Text>>)  // Those of the links on the way.

pub fn Folder.leads_out(edit self, file: Str) -> Bool {
  :outside(targets) = @follow(file, @real) else return false

  // The runtime also follows an absolute link that spells the folder as the user did.
  if @typed_path() is some(alias) { return @follow(file, alias) is :outside(_) }
  aliases = targets.flat_map(target => @possible_typed_paths(target))
  not aliases.any(alias => @follow(file, alias) is :inside)
}

// The folder's path as it was typed, made absolute. It's none if that needs the working folder's
// path, unless that's the folder's parent.
fn Folder.typed_path(self) -> List<Text>? {
  text = @path.display()
  typed = names_in(text)
  if text.starts_with("/") { return typed }
  [name] = typed else return none
  if name == ".." or not text.trim_chars("/").ends_with(name) { return none }
  :ok(parent) = FileInfo.open_parent(@path, :read) else return none
  :ok(working_folder) = FileInfo.real_path_of(parent) else return none
  names_in(working_folder) + typed
}

// Every start of a link's target that would be the typed path in some working folder.
fn Folder.possible_typed_paths(self, target: [Text]) -> List<List<Text>> {
  typed = names_in(@path.display())
  starts = List.filled_by(target.size, last => copy target[..last + 1])
  starts.filter(start => not typed.is_empty() and start.last_items(typed.size) == typed)
}

// Takes `alias` to be another absolute path of the folder.
fn Folder.follow(edit self, file: Str, alias: [Text]) -> Destination {
  var reached = List<Text>(), ahead = names_in(file), links = 0
  var absolute_targets = List<List<Text>>()
  while not ahead.is_empty() {
    name = ahead.remove(0)
    if name == ".." {
      if reached.pop() is none { return :outside(absolute_targets) }
      continue
    }

    reached.push(name)
    place = reached.join("/")
    if @known_subfolders.has(place) { continue }
    path = @path.inside(place) else return :broken
    found = file_details.metadata(path, follow: false) else return :broken
    if found.kind is :folder { @known_subfolders.add(place) }
    if found.kind is not :link { continue }

    _ = reached.pop()
    links += 1
    if links > max_links { return :broken }
    var target = names_in(system.decode_file_name(file_details.link_target(path)))
    if target.first() == "/" {
      absolute_targets.push(copy target)
      target = below(alias, target) else below(@real, target) else return :outside(absolute_targets)
      reached.clear()
    }

    ahead = target + ahead
  }

  :inside
}

// An absolute path's first name is "/".
fn names_in(path: Str) -> List<Text> {
  var names = path.split('/').filter(name => name is not "" | ".").map(name => Text(name))
  if path.starts_with("/") { names.insert(0, "/") }
  names
}

fn below(folder: [Text], names: [Text]) -> List<Text>? {
  if names.first_items(folder.size) == folder { copy names[folder.size..] } else { none }
}
