// The pages that anyone at the table may read.
import unicode
import ./oven { Quality }
import ./recipe { Item }

pub fn tips() -> Text {
  rows: List<List<Text>> = Item.all.map(item => ["  {item.name}", tip(item)])
  """
    From her old baking book. With more of each, the loaf is:
    {columns(rows)}
    Too much starter and rising together, and the loaf collapses.
    The wetter the dough, the more its height depends on kneading.
    """
}

// Lists what more of an item does, with the strongest effect first.
fn tip(item: Item) -> Text {
  Quality.all
    .filter(quality => oven.effect(item, quality) != 0)
    .sorted_by(quality => -oven.effect(item, quality).abs())
    .map(quality => if oven.effect(item, quality) > 0 { quality.more } else { quality.less })
    .join(", ")
}

fn columns(rows: [List<Text>]) -> Text { unicode.format_table(rows, []).trim_end() }

expect tip(:rye) == "flatter, darker, sourer, moister"
