// The longer things that players read. Those named private are for one player alone. None is given
// the whole game, so none can show a secret that isn't its reader's.
import unicode
import ./card { Card, Line }
import ./game { Entry }
import ./memory { Memory }
import ./oven { Quality }
import ./recipe { Item, Recipe }
import ./wording

const private_mark = "(only you)"

// The card, beside the latest recipe and the amounts that could be tried next.
pub fn smudged_card(hers: Card, loaves: [Entry]) -> Text {
  // Each item's row has its own line of the card, and its own amount in the latest loaf.
  claim before columns(rows) {
    rows.size == 1 + Item.all.size and every at, item in Item.all {
      rows[1 + at] == [
        "  {item.name}",
        card_line(item, hers.line(item)),
        wording.amount(item, loaves[loaves.size - 1].recipe.notch(item)),
        wording.allowed_amounts(item),
      ]
    }
  }

  var rows: List<List<Text>> = [["", "her card", "loaf {loaves.size}", "allowed amounts"]]
  for item in Item.all {
    rows.push([
      "  {item.name}",
      card_line(item, hers.line(item)),
      wording.amount(item, loaves[loaves.size - 1].recipe.notch(item)),
      wording.allowed_amounts(item),
    ])
  }

  columns(rows)
}

fn card_line(item: Item, line: Line) -> Text {
  match line {
    :legible(notch) => wording.amount(item, notch)
    :more_than_usual => "~~~ \"more than {wording.amount(item, 0)}!\""
    :less_than_usual => "~~~ \"less than {wording.amount(item, 0)}!\""
    :smudged => "~~~"
  }
}

// The player's memory, and what they made of each loaf so far.
pub fn private_notes(remembered: Memory, loaves: [Entry]) -> Text {
  var lines: List<Text> = [
    "{private_mark} You remember the {remembered.quality.name}: {wording.recollection(remembered)}.",
  ]
  for at, entry in loaves { lines.push(private_taste(remembered, at + 1, entry.recipe)) }
  lines.join("\n")
}

pub fn private_taste(remembered: Memory, loaf_number: Int, baked: Recipe) -> Text {
  verdict = wording.taste(remembered.quality, remembered.taste(oven.bake(baked)))
  "{private_mark} Loaf {loaf_number} is {verdict}."
}

pub fn private_way_back(kitchen_name: Str, key: Str) -> Text {
  """
    {private_mark} If you lose your connection during a game, come back with:
    {rejoin_line(kitchen_name, key)}
    """
}

pub fn rejoin_line(kitchen_name: Str, key: Str) -> Text {
  "{private_mark} rejoin {kitchen_name} {key}"
}

pub fn tips() -> Text {
  rows: List<List<Text>> = Item.all.map(item => ["  {item.name}", tip(item)])
  """
    From her old baking book. With more of each, the loaf is:
    {columns(rows)}
    Too much starter and rising together, and the loaf collapses.
    The wetter the dough, the more its height depends on kneading.
    """
}

// Lists what more of an item does, with the strongest effect first.
fn tip(item: Item) -> Text {
  Quality.all
    .filter(quality => oven.effect(item, quality) != 0)
    .sorted_by(quality => -oven.effect(item, quality).abs())
    .map(quality => if oven.effect(item, quality) > 0 { quality.more } else { quality.less })
    .join(", ")
}

fn columns(rows: [List<Text>]) -> Text { unicode.format_table(rows, []).trim_end() }
