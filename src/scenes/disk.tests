// Helpers that read and change the store's files behind the program's back.
import server/scenarios { read_file, remove_file, write_file }

pub const den_path = "chat/rooms/den.json"

pub const every_path: List<Text> = [
  den_path,
  "chat/rooms/hall.json",
  "chat/users/ann.json",
  "chat/users/bob.json",
]

pub fn contents(path: Str) -> Text { read_file(path) else panic("no such file") }

pub fn tamper(path: Str, from: Str, to: Str) {
  expect contents(path).contains(from)
  write_file(path, contents(path).replace(from, to))
}

// Copies the rooms and the users. It leaves out counter.json and settled_below, which therefore
// still match after a restore.
pub fn back_up() -> Map<Text, Text> {
  Map.of_pairs(every_path.filter_map(path => (copy path, try read_file(path))))
}

pub fn restore(backup: Map<Text, Text>, paths: [Text] = every_path) {
  for path in paths {
    if backup.get(path) is some(saved) { write_file(path, saved) } else { remove_file(path) }
  }
}
