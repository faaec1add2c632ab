import ./entries { BadLine }
import ./samples { english_tiles }
import ./tiles { TileSet }

fn read_player(file: Str) -> Player {
  Player.parse("Ada.txt", file, WordList.parse("RETAINS\nTEA", TileSet.parse(english_tiles)))
}

test "a word that isn't listed is set aside" {
  player = read_player("retains\nRETIANS\nRetains\n")
  expect player.known.keys() == ["RETAINS"]
  expect player.unlisted == [Entry { line_number: 2, text: "RETIANS" }]
}

test "two words on a line are refused, and not taken for one unlisted word" {
  expect read_player("TEA RETAINS") fails BadLine { number: 1, .. }
}

expect name_from("Ada.txt") == "Ada"
expect name_from("Ada") == "Ada"
expect name_from("T. Okon.txt") == "T. Okon"
expect name_from("...txt") == "...txt"

const name_parts: List<Text> = ["Ada", "Ọlá", "Okon-Bello", "Mr.", "T.", "N.J.", "Jr.", "(2)"]

type NamePart = Int where 0 <= it < name_parts.size
type Name = List<NamePart> where it.size > 0

test "a player keeps their whole name, with or without an extension" (parts: Name) {
  name = parts.map(part => name_parts[part]).join(" ")
  expect name_from(name + each("", ".txt", ".TXT", ".csv")) == name
}
