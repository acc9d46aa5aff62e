// Generated tiers, for the tests of a transcript's layout and of its labels.

import ../bilingual { Conventions, Report, score }
import ../src/samples { english_spanish }
import ../src/transcript { BadTranscript }

// What the child may write, piece by piece.
pub const pieces: List<Text> = [
  "dog",
  "perro",
  "pie@s:spa",
  "no:",
  "xxx",
  "&-um",
  "<a b> [/]",
  "[- spa]",
  "[+ imit]",
  "[% a note]",
  ".",
  "?",
  "+...",
  "+/.",
  "+//.",
  "+,",
  "0",
]

pub type Piece = Int where 0 <= it < pieces.size

// What comes before a piece.
pub type Gap = space | tab | wrap | wrap_after_blank | link | wrapped_link

pub table Label | chat: Str       | is_childs: Bool {
  child         | "*CHI"          | true
  lower_case    | "*chi"          | true
  spaced        | "* CHI "        | true
  mother        | "*MOT"          | false
  longer_code   | "*CHI2"         | false
  shorter_code  | "*CH"           | false
  comment       | "%com"          | false
  child_tier    | "%chi"          | false
  participants  | "@Participants" | false
  birth         | "@Birth of CHI" | false
}

pub data Tier { label: Label, is_indented: Bool, content: List<(Gap, Piece)> }

// The secret goes in each link, and after each piece of a tier that isn't the child's.
pub fn Tier.chat(self, secret: Str) -> Text {
  var text = "{if @is_indented { "  " } else { "" }}{@label.chat}:"
  for (gap, piece) in @content {
    text.add(match gap {
      :space => " "
      :tab if text.ends_with("\n\tno:") or text.ends_with("\n  no:") => " \t"  // Or it's a label.
      :tab => "\t"
      :wrap => "\n\t"
      :wrap_after_blank => " \n \n  "
      :link => "\u{15}{secret}\u{15}"
      :wrapped_link => " \u{15}%snd:{secret}\n\t10_20\u{15} "
    })

    text.add(if @label.is_childs { pieces[piece] } else { "{pieces[piece]} {secret}" })
  }

  if @label == :participants { text.add(", CHI, MOT, CHI2, CH") }
  text + "\n"
}

pub fn Tier.line(self) -> Text { @chat("Ana").trim_suffix("\n") }

pub type Outcome = scored(Report) | refused(BadTranscript)

pub fn outcome(text: Str, conventions: Conventions = Conventions {}) -> Outcome {
  lexicon = english_spanish()
  :scored(score(text, lexicon, conventions) catch e { return :refused(e) })
}
