// The text that people read.
import unicode
import ./draws
import ./ranking { describe_chance }
import ./tiles { TileSet }
import ./words { WordList }

// Lists the `top` likeliest groups of one length, or all of them.
pub fn ranking_table(list: WordList, bag: TileSet, length: Int, top: Int?) -> Text {
  groups = ranking.rank(list, bag, length)
  if groups.is_empty() {
    return "The word list has no words of {length.with_noun("letter", "letters")}.\n"
  }

  all_handfuls = draws.of_size(bag, length)
  var rows: List<List<Text>> = [["Rank", "Letters", "Draws", "Chance", "Words"]]
  for at, group in groups.first_items(top else groups.size) {
    rows.push([
      "{at + 1}",
      Text.from_chars(group.letters),
      group.draws.decimal().with_commas(),
      describe_chance(group.draws, all_handfuls),
      group.words.join(" "),
    ])
  }

  unicode.format_table(rows, [:right, :left, :right])
}
