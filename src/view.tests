// The clock, the cursor and the screen as a whole. A rule's own keys and words are tested with the
// rest of that rule.
import ./grid { cell_at }
import ./player { Player, cell_line, down, page_down, page_up, right, shift_down }

test "the clock runs only while it isn't paused, at the chosen speed" {
  var player = Player.new()
  expect player.press("").contains("Day 1/180 06:00 PAUSED")
  player.wait_beats(5)
  expect player.app.game.tick == 0
  player.press(" ")
  player.wait_beats(6)
  expect player.press("").contains("07:00 >")
  player.press("++")
  player.wait_beats(2)
  expect player.press(" ").contains("08:00 PAUSED")
}

test "the pen marks each cell that the cursor passes, until it's lifted" {
  var player = Player.new()
  expect player.press(right + right + "t" + shift_down).contains("MARKING TUNNELS")
  player.press("t" + down)
  marked = List.filled_by(8, row => player.app.game.mine.workings.is_marked(cell_at(11, row)))
  expect marked == [false, true, true, true, false, true, false, false]  // Row 4 is a tunnel.
}

test "the digits switch views" {
  var player = Player.new()
  lens = each(Lens.all)
  expect player.press("{Int(lens) + 1}").contains(lens.legend) and player.app.lens == lens
}

test "no keys at any size make the view panic" (keys: List<u8>, columns: u8, rows: u8) {
  var player = Player.new()
  player.session.resize((columns, rows))
  choices = [down, right, shift_down, "\t", "\r"]
    + "atuevfFdphxcCmzZwWkgobl12345 +-?rsn".char_list().map(key => "{key}")
  for key in keys.first_items(40) {
    player.press(choices[key % choices.size])
    player.wait_beats(1)
  }
}

test "PgDn and PgUp move the cursor 200 m, and it stops at the bottom" {
  var player = Player.new()
  expect cell_line(player.press(page_down)).starts_with("200 m")
  expect cell_line(player.press(page_down.repeat(5))).starts_with("1180 m")
  expect cell_line(player.press(page_up)).starts_with("980 m")
}

test "a screen that's smaller than 60x16 only asks to be enlarged" {
  var player = Player.new()
  player.session.resize(each((59, 24), (80, 15)))
  expect player.press("").trim() == "Enlarge to 60x16, or q"

  player.session.resize((60, 16))
  screen = player.press("")
  expect screen.contains("Day 1/180") and screen.contains("◆◆") and not screen.contains("Enlarge")
}
