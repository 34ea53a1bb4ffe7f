// Examples of the map. board.tests checks it for every arrangement.
import ./player { down, go_to, nest_next, screen_after }

test "the map shows a boundary shift across the disputed ground to the marker" {
  expect screen_after("").lines()[4..10].map(line => line.trim_end()) == [
    "                                           ▼108.40",
    " │                      Ames                      │           Bell            │",
    " │                     120.00                     │           68.40           │",
    " │                                         ▒▒▒▒▒▒▒│                           │",
    " W═══════ Mill Road: 200.00 ft on paper, 188.40 measured, 11.60 short ════════E",
    " ━━━━━━━━━━━━━━━━━━━━━━━━━━━━━━━━━━━━━━━━━━━━━━━━━",
  ]

  expect screen_after("l").lines()[4..10].map(line => line.trim_end()) == [
    "                                           ▼108.40",
    " │                  Ames                   │               Bell               │",
    " │                 108.40                  │              80.00               │",
    " │                                         │▒▒▒▒▒▒                            │",
    " W═══════ Mill Road: 200.00 ft on paper, 188.40 measured, 11.60 short ════════E",
    " ━━━━━━━━━━━━━━━━━━━━━━━━━━━━━━━━━━━━━━━━━━×××××××",
  ]
}

test "the road's caption gives a surplus, or says that there's no error" {
  expect screen_after(go_to(2))
    .contains("Orchard Lane: 300.00 ft on paper, 309.60 measured, 9.60 over")
  expect screen_after(go_to(3)).contains("330.00 ft on paper, 330.00 measured, no error")
}

// Returns the map's row of shading, as what's in each parcel or gap from west to east.
fn shading_after(keys: Str) -> List<Text> {
  row = screen_after(keys).lines().first_where(line => line.contains("▒"))
    else panic("it has a legend")
  plots = row.split_text("│").map(plot => copy plot)
  copy plots[1..plots.size - 1]
}

fn is_shaded_on_both_sides(west: Str, east: Str) -> Bool {
  west.ends_with("▒") and east.starts_with("▒")
}

test "Cole's parcel is shaded once he holds some of the disputed ground" {
  [_, bell, cole] = shading_after(go_to(2)) else panic("there are three parcels")
  expect bell.ends_with("▒") and cole.is_blank()

  keys = go_to(2) + nest_next.repeat(2)
  nested = shading_after(keys)
  expect is_shaded_on_both_sides(nested[1], nested[2])

  rows = screen_after(keys).lines().map(line => line.char_list())
  stone = rows[4].find_last_where(cell => cell == '▼') else panic("the markers are on this row")
  expect rows[7][stone] == '▒'
}

test "a line through disputed ground has shading on both sides" {
  [abel, _, coffin, darby, estes, fenn] =
    shading_after(go_to(338) + nest_next.repeat(5)) else panic("there are six parcels")
  expect is_shaded_on_both_sides(coffin, darby) and is_shaded_on_both_sides(darby, estes)
  expect abel.is_blank() and fenn.is_blank()
}

test "a few feet of disputed ground are shaded in a solution" {
  keys = go_to(264) + down + nest_next.repeat(3) + "e"
  expect screen_after(keys).contains("Solved")
  [akers, _, _, _, egan] = shading_after(keys) else panic("there are five parcels")
  expect akers.is_blank() and egan.trim_end() == "▒"
}
