// Writes out the family's baking diary, and the last page, which sets it beside her card.
import unicode
import ./game { Entry, Game }
import ./layout
import ./recipe { Item }
import ./scoring { Score }
import ./wording

const card_width = 29
const gutter = 2
const diary_width = layout.screen_width - gutter - card_width

// The names are the whole family's, in order, beginning with the players'.
pub fn entries(loaves: [Entry], names: [Text], player_count: Size) -> Text {
  claim before scored_entries(shown, _, _, given, _) {
    shown == loaves and given == scoring.so_far(loaves, player_count, names.size)
  }

  scores = scoring.so_far(loaves, player_count, names.size)
  scored_entries(loaves, names, player_count, scores, "Best so far")
}

// There's a place in `scores` for each loaf, and `best_label` begins the closing row.
fn scored_entries(
  loaves: [Entry],
  names: [Text],
  player_count: Size,
  scores: [Score?],
  best_label: Str,
) -> Text {
  // The loaf that's named as best isn't beaten by any score in this diary.
  claim before wording.best_loaf(loaf_number, score, out_of) {
    scoring.is_best(scoring.Best { loaf_number, score }, scores) and out_of == names.size
  }

  var lines: List<Text> = ["OUR BAKING DIARY", "", "Before the first Sunday"]
  for at, entry in loaves {
    number = at + 1
    sunday = game.sunday_of(number)
    if at > 0 and sunday != game.sunday_of(number - 1) { lines.append(["", "Sunday {sunday}"]) }

    if entry.turn is some(turn) {
      change = wording.change(turn.item, loaves[at - 1].recipe, entry.recipe)
      lines.push("Loaf {number}. {names[turn.baker]} changed {change}.")
    } else {
      amounts = Item.all.map(item => "{item.name} {wording.amount(item, entry.recipe.notch(item))}")
      lines.push("Loaf {number}. {names[0]}'s guess: {amounts.join(", ")}.")
    }

    for letter in entry.first_letters { lines.push("  {wording.first_letter(names, letter)}") }
    for remark in entry.remarks {
      if remark.speaker < player_count {
        lines.push("  {names[remark.speaker]}: {wording.remark(remark)}")
      } else {
        lines.push("  {wording.answer(names, number, remark)}")
      }
    }

    if scores[at] is some(score) { lines.push("  {wording.score(score, names.size)}") }
  }

  if scoring.best(scores) is some(best) {
    lines.append([
      "",
      "{best_label}: {wording.best_loaf(best.loaf_number, best.score, names.size)}",
    ])
  }

  lines.join("\n")
}

// The game has to be over, since this gives away her recipe and every memory.
pub fn last_page(played: Game, names: [Text]) -> Text {
  proved require played.outcome() is not none and names.size == played.family_size()

  // Every loaf is given its true score.
  claim before scored_entries(shown, _, _, given, _) {
    shown == played.diary and scoring.are_exact(given, played)
  }

  scores = scoring.at_the_end(played)
  written = scored_entries(played.diary, names, played.player_count, scores, "Our best")
  left = layout.wrap(written, diary_width)
  right = original_card(played) + layout.wrap(memories(played, names), card_width)
  List
    .filled_by(max(left.size, right.size), row => {
      line = unicode.pad_end(left.get(row) else "", diary_width + gutter) + (right.get(row) else "")
      copy line.trim_end()
    })
    .join("\n")
}

fn original_card(played: Game) -> List<Text> {
  // Each item has a row, with her amount and then the family's last.
  claim every item: Item {
    any card_row(_, hers, ours) returned _ {
      hers == wording.amount(item, played.dealt().original.notch(item))
        and ours == wording.amount(item, played.latest().recipe.notch(item))
    }
  }

  original = played.original() else panic("the game isn't over")
  var lines: List<Text> = ["MARTA'S SUNDAY BREAD", "", card_row("", "hers", "ours")]
  for item in Item.all {
    lines.push(
      card_row(
        if played.card().line(item) is :legible(_) { item.name } else { "{item.name}*" },
        wording.amount(item, original.notch(item)),
        wording.amount(item, played.latest().recipe.notch(item)),
      )
    )
  }

  lines.append(["", "* was smudged"])
  edge = "+{"-".repeat(card_width - 2)}+"
  var rows: List<Text> = [edge]
  for line in lines { rows.push("| {line.pad_end(card_width - 4)} |") }
  rows + [edge]
}

fn card_row(label: Str, hers: Str, ours: Str) -> Text {
  label.pad_end(9) + hers.pad_start(8) + ours.pad_start(8)
}

fn memories(played: Game, names: [Text]) -> Text {
  var text = "\nWHAT WE REMEMBERED"
  for member, name in names {
    remembered = played.memory_of(member)
    verdict = wording.taste(remembered.quality, remembered.taste(played.loaf(played.diary.size)))
    text.add("\n\n{name}, the {remembered.quality.name}: {wording.recollection(remembered)}.")
    text.add(" Ours was {verdict}.")
  }

  text
}
