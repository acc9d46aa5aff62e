// Shows each token's key, and why it was set aside.
fn shown(line: Str) -> Text {
  parse(line).tokens
    .map(token => if token.aside is some(aside) { "{token.key}/{aside.name}" } else { token.key })
    .join(" ")
}

test "punctuation, pauses and linkers aren't words" {
  expect shown("+< ¿qué? (.) sí,sí (1.5) “dog” +...") == "qué sí sí dog"
  expect shown(each("", ".", "+, (1:02.5) +/.")) == ""
}

test "a retracing sets aside the word or the group before it" {
  code = each("[/]", "[//]", "[///]", "[/-]", "[/?]")
  expect shown("a big {code} dog") == "a big/false_start dog"
  expect shown("see <a big>{code} dog") == "see a/false_start big/false_start dog"
}

test "only a +< that stands alone marks an overlap" {
  expect shown(each("+< <a b> [/] c", "++<a b> [/] c")) == "a/false_start b/false_start c"
}

test "groups nest, and a remark or a pause doesn't end a code's reach" {
  expect shown("<<a> [/] a b> [//] c") == "a/false_start a/false_start b/false_start c"
  expect shown("<a b> [!] (.) [/] c") == "a/false_start b/false_start c"
}

test "sounds, actions and unclear speech are told apart" {
  expect shown("¿&+pe &-um &ah ba@b") == "pe/false_start um/filler ah/filler ba/filler"
  expect shown("&=laughs 0is 0 &*MOT:yes")
    == "laughs/unspoken 0is/unspoken 0/unspoken motyes/unspoken"
  expect shown("xxx. YYY www@s") == "xxx/unclear yyy/unclear www/unclear"
  expect shown("<one two> [e] go") == "one/struck_out two/struck_out go"
}

fn aside(written: Str) -> Aside? { parse(written).tokens[0].aside }

test "each mark that sets a word aside does so, whatever is written around it" {
  before = each("", "¿", "“")
  after = each("", "?", "@s:spa", "$n")
  expect aside("{before}{each("um@fp", "um@FP", "ba@b", "um@s@fp", "&-um", "&~ga", "&ah")}{after}")
    == :filler
  expect aside("{before}&+pe{after}") == :false_start
}

test "each mark for what wasn't spoken sets a word aside" {
  expect aside(each("&=laughs", "&*MOT:yes", `&{l=laughs`, `&}l=laughs`, "0is", "0")) == :unspoken
}

test "each spelling of unclear speech is known" {
  expect aside(each("xxx", "yyy", "www", "xx", "yy", "¿Xxx?", "xxx@b", "‘xx’")) == :unclear
}

test "unclear speech is known wherever it stands in a word, and however that's quoted" {
  unclear = each("xxx", "YYY", "www")
  joiner = each("'", "’", "+", "_", "-")
  word = each("", "a{joiner}") + unclear + each("", "{joiner}s")
  expect aside(each(word, "'{word}'", "‘{word}’", "«{word}»", "{word}@s")) == :unclear
}

test "a word that only looks like a mark counts" {
  expect aside(each("x", "y", "ww", "xxxl", "10", "r&b", "b", "fp", "b@l", "dada@f")) is none
  expect aside("siglo_XX") is none
}

test "each of CHAT's separators ends a word" {
  expect shown("a{each(" ", "\u{a0}", ",", ";", "，", "、", "،")}b") == "a b"
}

test "a pause in brackets is no word, but a number or a shortened word is" {
  expect shown("(2.) (1:02.5) 2 1.5 (a) (be)cause") == "2 15 a because"
}

test "a pause or a mark with no space beside it neither joins words nor is one" {
  expect shown("xxx(.)dog big...dog ¿más?¿leche?") == "xxx/unclear dog big dog más leche"
  expect shown(each("dog (1.5)?", "dog(1.5)", "dog (1,5)", "⌈2 dog ⌉2", "d⌊2og⌋2")) == "dog"
  expect shown("dog&=laughs") == "dog laughs/unspoken"
}

test "punctuation doesn't part a word from the mark that sets it aside" {
  mark = each("&", "&+", "&-", "&=", "0", "&*MOT:", "&*MOT:¿sí?_", "&*MOT:a")
  word = each("¿qué?", "¡ay!", "¡¿qué?!", "...eh")
  expect parse(mark + word).tokens.map(token => token.aside is none) == [false]
}

test "a stuttered sound isn't part of its word" {
  expect shown("↫b-b↫boy la↫a-a↫te") == "boy late"
  expect parse("↫b-boy") fails :unmatched('↫')
}

test "remarks change nothing" {
  remark =
    each("= a toy", "=! cries", "% <loud>", "* m", "!", "?", "<", ">1", "^ c", "# 1.2", "x 3")
  expect shown("<big dog> [{remark}] .") == "big dog"
}

test "a replacement stands for what was said" {
  expect shown("I gonna [: going to] go") == "i going to go"
  expect shown("gonna [: going to] [/] go") == "going/false_start to/false_start go"
  expect shown(each("goed [:: went]", "goed [:went]")) == "went"
  expect parse("pelo@s [: perro]").tokens.map(token => token.tag) == [some(:other)]
  expect parse("a@s [: b@s:spa c]").tokens.map(token => token.tag)
    == [some(:named(["spa"])), some(:other)]
}

test "a replacement doesn't bring back what was set aside" {
  expect shown("yyy [: dog]") == "yyy/unclear"
  expect shown("goed [/] [: went] go") == "goed/false_start go"
  expect shown("<xxx dog> [: big dog]") == "xxx/unclear big dog"
  expect shown("<a [/] a doggy> [: a dog]") == "a/false_start a dog"
}

test "a false start doesn't lend its tag to a replacement" {
  expect parse("<perro@s [/] nah> [: no]").tokens.map(token => token.tag) == [some(:other), none]
}

test "a word may have a language tag" {
  expect parse(each("a", "a@c", "a@si")).tokens[0].tag is none
  expect parse(each("a@s", "a@s.", "a@s$n", "a@c@s")).tokens[0].tag == :other
  expect parse(each("a@s:spa", "a@s:SPA?", "a@s:spa$n")).tokens[0].tag == :named(["spa"])
  expect parse(each("a@s:eng&spa", "a@s:eng+spa")).tokens[0].tag == :named(["eng", "spa"])
}

test "a terminator that's joined to a tag is no missing code, even in an interjection" {
  line = "{each("", "&*MOT:")}no@s:spa{each("+...", "+!?")}"
  expect parse(line).tokens.map(token => token.tag) == [some(:named(["spa"]))]
}

test "codes for the whole line are kept" {
  markup = parse("{each("[- spa]", "[-SPA ]")} yo +//. [+ imit] [+ bch]")
  expect markup.precode == "spa" and markup.postcodes == ["imit", "bch"] and markup.is_abandoned
  expect not parse(each("yo +/.", "yo +...")).is_abandoned
}

test "a line is broken off however its +// is punctuated" {
  expect parse(each("yo+//.", "yo +//?", "“yo +//.”", "yo +//!", "yo +// .")).is_abandoned
}

test "broken markup is refused" {
  expect parse("<a b") fails :unmatched('<')
  expect parse("a b> [/]") fails :unmatched('>')
  expect parse(each("a [/", "a [= toy b [/] b")) fails :unmatched('[')
  expect parse("a /]") fails :unmatched(']')
  expect parse(each("a [imit]", "a []", "a [:]", "a [xxx]")) fails :unknown_code(_)
  expect parse(each("[/] a", "[: b] a")) fails :misplaced_code(_)
}

test "a tag that's on no word is refused" {
  expect parse(each("the pie @s:spa", "<el pie>@s:spa")) fails :misplaced_code("@s:spa")
}

test "a code can't reach out of its group" {
  expect parse(each("<a b> <[: c]> [/]", "a <[/] b>")) fails :misplaced_code(_)
}

test "each problem has a message that names it" {
  expect "{BadMarkup.unmatched('<')}" == "a < has no partner"
  expect "{BadMarkup.unknown_code("imit")}" == "[imit] isn't a known code"
  expect "{BadMarkup.misplaced_code("/")}" == "[/] has no word before it"
  expect "{BadMarkup.unknown_language("es")}"
    == `"es" isn't one of the lexicon's languages, or listed beside both in @Languages`
  expect "{BadMarkup.no_main_language}" == "a bare @s needs a precode or a @Languages header"
  expect "{BadMarkup.partial_imitation("imit")}"
    == "the imitation code [+ imit] needs brackets of its own"
  expect "{BadMarkup.different_precodes}" == "two precodes name different languages"
  expect "{BadMarkup.doubtful_tag}"
    == "a bare @s gives the untagged words' language, so it needs a precode or a named language"
  expect "{BadMarkup.lone_mark("&-")}" == "the mark &- needs a word joined to it"
  expect "{BadMarkup.missing_language}" == "a language tag has a code missing"
}
