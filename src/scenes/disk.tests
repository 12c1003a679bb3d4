// Helpers that read and change the store's files behind the program's back.
import server/scenarios { read_file, remove_file, write_file }

pub const den_path = "chat/rooms/den.json"
pub const counter_path = "chat/counter.json"
pub const settled_path = "chat/settled_below"

pub const room_and_user_paths: List<Text> = [
  den_path,
  "chat/rooms/hall.json",
  "chat/users/ann.json",
  "chat/users/bob.json",
]

pub fn contents(path: Str) -> Text { read_file(path) else panic("no such file") }

pub fn tamper(path: Str, from: Str, to: Str) {
  expect contents(path).contains(from)
  write_file(path, contents(path).replace(from, to))
}

// Unless they're asked for, a backup and a restore leave out counter.json and settled_below, which
// therefore still match afterward.
pub fn back_up(paths: [Text] = room_and_user_paths) -> Map<Text, Text> {
  Map.of_pairs(paths.filter_map(path => (copy path, try read_file(path))))
}

// A file that the backup doesn't have is deleted.
pub fn restore(backup: Map<Text, Text>, paths: [Text] = room_and_user_paths) {
  for path in paths {
    if backup.get(path) is some(saved) { write_file(path, saved) } else { remove_file(path) }
  }
}
