test "only an AUTH or a PAIR gets more than 256 bytes" {
  has_ended = each(false, true)
  expect room_for("AUTH x", has_ended) == 16_389
  expect room_for(each("PAIR", " \tPAIR\tann"), has_ended) == 4096
  expect room_for(each("RANKING", " AUTH x", "AUTH\tx", "PAIRS", "PAI R"), has_ended) == 256
}

test "a line that could still become a PAIR has its room until it ends" {
  start = each("   ", "   P", "   PAI")
  expect room_for(start, has_ended: false) == 4096
  expect room_for(start, has_ended: true) == 256
}
