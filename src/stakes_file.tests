import ./geometry { metres }
import ./layout { lay_out }
import ./samples { at, open_field }

fn stakes_in(list: [u8]) -> List<(Text, Point)> {
  read(list, lay_out(open_field())).map((number, point) => (number.text(), point))
}

fn refusal(list: Str) -> Text {
  _ = stakes_in(list) catch Invalid(e) { return e.message }
  "accepted"
}

const header = "id,easting,northing\n"

test "columns and rows come in any order, and other columns are ignored" {
  expect stakes_in("northing,note,id,note,easting\n2.5,a,S4-15,b,-1\n0.01,,R1-1,,1e3")
    == [("S4-15", at(-100, 250)), ("R1-1", at(100_000, 1))]
}

test "a spreadsheet's quotes, line ends, byte order mark and older encoding are accepted" {
  list = "\u{feff}\"id\",note,easting,northing\r\n\"R1-2\",\"a, \"\"b\"\"\r\nc\",\"1.50\",2\r\n"
  expect stakes_in(list) == [("R1-2", at(150, 200))]
  expect stakes_in(concat(["id,easting,northing,note\nR1-2,1,2,Caser", [0xed], "o\n"]))
    == [("R1-2", at(100, 200))]
}

test "blank coordinates stake nothing, and empty rows are skipped" {
  list =
    "\n,,,\nid, easting, northing, note\n\n,,,\nR1-1,,,later\nR1-2\n,,,day 2\n R1-3 , 1, 2,,,\n"
  expect stakes_in(list) == [("R1-3", at(100, 200))]
  expect stakes_in(header).is_empty()
}

test "a missing or repeated column is refused by name" {
  name = each("id", "easting", "northing")
  expect refusal(header.replace(name, "other")) == "the column \"{name}\" is missing"
  expect refusal("{name},{header}") == "the column \"{name}\" is repeated"
  expect refusal(each("", ",,\n")) == `the column "id" is missing`
}

test "an unknown or repeated id is refused by name, even in a row that stakes nothing" {
  place = each("1,2", ",")
  id = each("R1-21", "R4-1", "R0-1", "R01-1", "r1-1", "X1-1", "R1")
  expect refusal("{header}{id},{place}") == "the plan has no station \"{id}\""
  expect refusal("{header}S1-2,{place}\nR1-2,1,2\nS1-2,1,2") == "S1-2 is listed more than once"
  expect refusal("{header}R1-1,{place}\n,1,2") == "line 3 has no id"
}

test "a coordinate that the plan would refuse, or one without its partner, is refused" {
  bad = each("x", "1.005", "10000000.01", "-10000000.01", "1,5", "1 m", "+1", ".5", "NaN", "null")
  rule = "must be -10000000 to 10000000, with up to two decimals, and not \"{bad}\""
  expect refusal("{header}R1-1,\"{bad}\",2") == "R1-1's easting {rule}"
  expect refusal("{header}R1-1,1,\"{bad}\"") == "R1-1's northing {rule}"
  expect refusal("{header}R1-1,,2") == "R1-1 has one coordinate, but no easting"
  expect refusal("{header}R1-1,1") == "R1-1 has one coordinate, but no northing"
}

test "a decimal comma or an open quote is refused, and never misread" {
  expect refusal("{header}R1-1,1,50,2,25") == "R1-1 has more cells than the header"
  expect refusal("id,easting,northing,note\nR1-1,1,2,\"open\nR1-2,3,4,\n")
    == "a quote isn't closed, on line 2"
}

test "any place reads back as it's written" (point: Point) {
  expect stakes_in("{header}R1-1,{metres(point.x)},{metres(point.y)}") == [("R1-1", point)]
}

test "a damaged list is read or refused, and never panics" (position: u8, new_byte: u8?) {
  var contents = copy "id,\"a\",easting,northing\r\nR1-1,\"b,c\",1.5,-2\r\nS2-3,,,\r\n".bytes
  index = Int(position) % contents.size
  if new_byte is some(byte) { contents[index] = byte } else { contents.truncate(index) }
  _ = stakes_in(contents) catch Invalid(_) { return }
}
