import ./board { Refusal }
import ./helpers { at, pair }

test "a fox turns on his square, even when every pair is out" {
  var sheet = Sheet(Forest(3, 1))
  sheet.place(pair("B1", :east))
  expect sheet.can_place(pair("B1", :north))
  sheet.place(pair("B1", :north))
  expect not sheet.can_place(pair("B1", :south))
  expect sheet.place(pair("B1", :south)) fails Refusal.no_room_for_tiger
  expect sheet.place(pair("B2", :east)) fails Refusal.square_taken
  expect sheet.board.pairs == [pair("B1", :north)]
}

test "a pair hides a note until it's erased" {
  var sheet = Sheet(Forest(3, 1))
  sheet.set_note(at("A1"), :no_fox)
  sheet.place(pair("B1", :east))
  sheet.set_note(at("A1"), :fox)
  expect sheet.note_at(at("A1")) is none
  sheet.erase(at("A1"))
  expect sheet.note_at(at("A1")) == :no_fox
  sheet.erase(at("A1"))
  expect sheet == Sheet(Forest(3, 1))
}
