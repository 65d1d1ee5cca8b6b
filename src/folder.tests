// Reads back the client's folder, which is acme in every test.
import file_trees
import io

pub fn file_text(name: Str) -> Text { io.read_text("acme/{name}") }

// Every file but the estimate.
pub fn papers() -> Map<Text, List<u8>> { files_except(name => name == "estimate.json") }

// Every file but the hidden one by which saves take turns, which a disk fault can leave behind.
pub fn finished_files() -> Map<Text, List<u8>> {
  files_except(name => file_trees.is_unfinished(name))
}

fn files_except(is_left_out: fn(Str) -> Bool) -> Map<Text, List<u8>> {
  names = io.list_names("acme").filter(name => not is_left_out(name))
  Map.of(names, name => (name, io.read("acme/{name}")))
}
