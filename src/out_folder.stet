// The results' names in the --out folder, and clearing it of an earlier drill's.
import cli
import file_trees
import io
import ./bulletins
import ./failure { Failure }

pub const captions_name = "captions.vtt"

pub fn map_name(number: Int) -> Text { "map-{number.zero_pad(3)}.png" }

fn is_result(name: Str) -> Bool {
  if name == captions_name { return true }
  number = name.trim_prefix("map-").trim_suffix(".png").to_int() else return false
  1 <= number <= bulletins.max_count and name == map_name(number)
}

// A run that's stopped while it saves NAME leaves .NAME.TAG.saving~ behind.
fn is_unfinished_result(name: Str) -> Bool {
  (saved_as, _) = name.trim_prefix(".").trim_suffix(".saving~").cut_last('.')
  file_trees.is_unfinished(name) and is_result(saved_as)
}

// Removes what's left of an earlier drill, which would pass for this one's if this run were cut
// short. It removes nothing if that could lose an input. `path` is where the folder was opened.
pub fn check_and_clear(folder: io.Folder, path: Path, inputs: [cli.File]) {
  results = folder.list().filter(entry => is_result(entry.name) or is_unfinished_result(entry.name))
  for file in inputs { check_is_not_among(results, file) }

  // This comes second, since an input that had moved with the folder wouldn't have been found.
  check_is_still_at(folder, path)

  for entry in results { folder.remove(entry.name, durable: false) }
  folder.sync()
}

fn check_is_not_among(results: [io.Entry], file: cli.File) {
  // If it's a link, both the link and its file have to stay.
  stats = [io.stat_no_follow(file.path()), io.stat(file.path())].filter_map(stat => stat)
  if results.any(entry => stats.any(stat => stat.is_same_file(entry.stat))) {
    fail Failure { exit_code: 2, message: "{file.text()}: the results would replace this file" }
  }
}

fn check_is_still_at(folder: io.Folder, path: Path) {
  if folder.stat() is some(opened) and io.stat(path) is some(named) and opened.is_same_file(named) {
    return
  }

  fail Failure { exit_code: 3, message: "{folder.name}: the folder was renamed or removed" }
}
