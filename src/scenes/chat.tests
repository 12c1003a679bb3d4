// Two stories that many scenes share. Ann moves between two rooms, and is always in exactly one.
// The den is filled, and then closed.
import ./playing { answer_in, play }

pub const move_to_hall = "leave ann den, join ann hall"
pub const move_to_den = "leave ann hall, join ann den"

// Returns Ann's room, and fails the test unless all three files agree on it.
pub fn find_ann() -> Text {
  answer = answer_in(play("read room:hall user:ann room:den"))
  if answer == "room:hall = []  user:ann = [den]  room:den = [ann]" { return "den" }
  expect answer == "room:hall = [ann]  user:ann = [hall]  room:den = []"
  "hall"
}

pub const fill_den = "join ann den, join bob den"
const den_is_full = "user:ann = [den]  room:den = [ann, bob]  user:bob = [den]"
const den_is_closed = "user:ann = []  room:den = [] (closed)  user:bob = []"

// Returns whether the den is closed, and fails the test unless all three files agree on it.
pub fn is_den_closed() -> Bool {
  answer = answer_in(play("read user:ann room:den user:bob"))
  expect answer == den_is_full or answer == den_is_closed
  answer == den_is_closed
}
