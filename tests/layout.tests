// Lays out generated tiers in the ways that CHAT allows, and checks what gets into the report.

import ../bilingual { Conventions, score }
import ../src/samples { english_spanish }
import ./drawn_tiers { Piece, Tier, outcome, pieces }

table LineEnding | chat: Str {
  lf             | "\n"
  cr_lf          | "\r\n"
  cr             | "\r"
}

data Layout { has_byte_order_mark: Bool, ending: LineEnding, tiers: List<Tier> }

// The child always has a last line, with no line ending after it.
fn Layout.chat(self, secret: Str) -> Text {
  start = if @has_byte_order_mark { "\u{feff}" } else { "" }
  tiers = @tiers.map(tier => tier.chat(secret)).join("")
  "{start}{tiers}*CHI:\tmilk".replace("\n", @ending.chat)
}

test "the report has each of the child's tiers, whole, and no other" (layout: Layout) {
  var expected = List<(Int, Text)>(), line = 1
  for tier in layout.tiers {
    passage = tier.content.map(((_, piece)) => pieces[piece]).join(" ")
    if tier.label.is_childs { expected.push((line, passage)) }
    line += tier.chat("Ana").count("\n")
  }

  expected.push((line, "milk"))
  report = score(layout.chat("Ana"), english_spanish(), Conventions {})
  expect report.utterances.map(said => (Int(said.line), said.passage)) == expected
}

test "no report or error depends on a link, or on a tier that isn't the child's" (layout: Layout) {
  secret = each("Ana García", "perro xxx +//. [+ imit]", "<[ ↫ a@s:ita")
  fault = each("", " [imit]", " a@s:ita", " \u{15}{secret}", "\n{secret}", " *MOT:\t{secret}")
  text = layout.chat(secret) + fault
  expect outcome(text) == outcome(layout.chat("") + fault.replace(secret, "b"))
}

test "wrapping the child's line never cuts its end off" (piece: Piece) {
  rest = "{each("", "@s ", "@s:spa ", "@fp ", "@ ", "% ", "* ")}{pieces[piece]} [+ imit]"
  :scored(report) = outcome("*CHI:\tmilk\n\t{rest}") else return
  expect report.utterances[0].passage == "milk {rest}"
}
