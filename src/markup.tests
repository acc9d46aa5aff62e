// Shows each token's key, and why it was set aside.
fn shown(line: Str) -> Text {
  parse(line).tokens
    .map(token => if token.aside is some(aside) { "{token.key}/{aside.name}" } else { token.key })
    .join(" ")
}

test "punctuation, pauses and linkers aren't words" {
  expect shown("+< ¿qué? (.) sí,sí (1.5) “dog” +...") == "qué sí sí dog"
  expect shown(each("", ".", "+, (1:02.5) +/.")) == ""
}

test "a retracing sets aside the word or the group before it" {
  code = each("[/]", "[//]", "[///]", "[/-]", "[/?]")
  expect shown("a big {code} dog") == "a big/false_start dog"
  expect shown("see <a big>{code} dog") == "see a/false_start big/false_start dog"
}

test "groups nest, and a remark or a pause doesn't end a code's reach" {
  expect shown("<<a> [/] a b> [//] c") == "a/false_start a/false_start b/false_start c"
  expect shown("<a b> [!] (.) [/] c") == "a/false_start b/false_start c"
}

test "sounds, actions and unclear speech are told apart" {
  expect shown("¿&+pe &-um &ah ba@b") == "pe/false_start um/filler ah/filler ba/filler"
  expect shown("&=laughs 0is 0 &*MOT:yes")
    == "laughs/unspoken 0is/unspoken 0/unspoken motyes/unspoken"
  expect shown("xxx. YYY www@s") == "xxx/unclear yyy/unclear www/unclear"
  expect shown("<one two> [e] go") == "one/struck_out two/struck_out go"
}

test "a stuttered sound isn't part of its word" {
  expect shown("↫b-b↫boy la↫a-a↫te") == "boy late"
  expect parse("↫b-boy") fails :unmatched('↫')
}

test "remarks change nothing" {
  remark =
    each("= a toy", "=! cries", "% <loud>", "* m", "!", "?", "<", ">1", "^ c", "# 1.2", "x 3")
  expect shown("<big dog> [{remark}] .") == "big dog"
}

test "a replacement stands for what was said" {
  expect shown("I gonna [: going to] go") == "i going to go"
  expect shown("gonna [: going to] [/] go") == "going/false_start to/false_start go"
  expect parse("pelo@s [: perro]").tokens.map(token => token.tag) == [some(:other)]
}

test "a replacement doesn't bring back what was set aside" {
  expect shown("yyy [: dog]") == "yyy/unclear"
  expect shown("goed [/] [: went] go") == "goed/false_start go"
  expect shown("<xxx dog> [: big dog]") == "xxx/unclear big dog"
  expect shown("<a [/] a doggy> [: a dog]") == "a/false_start a dog"
}

test "a false start doesn't lend its tag to a replacement" {
  expect parse("<perro@s [/] nah> [: no]").tokens.map(token => token.tag) == [some(:other), none]
}

test "a word may have a language tag" {
  expect parse(each("a", "a@c", "a@si")).tokens[0].tag is none
  expect parse(each("a@s", "a@s.", "a@s$n", "a@c@s")).tokens[0].tag == :other
  expect parse(each("a@s:spa", "a@s:SPA?", "a@s:spa$n")).tokens[0].tag == :named(["spa"])
  expect parse(each("a@s:eng&spa", "a@s:eng+spa")).tokens[0].tag == :named(["eng", "spa"])
}

test "codes for the whole line are kept" {
  markup = parse("[- spa] yo +//. [+ imit] [+ bch]")
  expect markup.precode == "spa" and markup.postcodes == ["imit", "bch"] and markup.is_abandoned
  expect not parse(each("yo +/.", "yo +...")).is_abandoned
}

test "broken markup is refused" {
  expect parse("<a b") fails :unmatched('<')
  expect parse("a b> [/]") fails :unmatched('>')
  expect parse(each("a [/", "a [= toy b [/] b")) fails :unmatched('[')
  expect parse("a /]") fails :unmatched(']')
  expect parse(each("a [imit]", "a []", "a [:]", "a [xxx]")) fails :unknown_code(_)
  expect parse(each("[/] a", "[: b] a")) fails :misplaced_code(_)
}

test "a code can't reach out of its group" {
  expect parse(each("<a b> <[: c]> [/]", "a <[/] b>")) fails :misplaced_code(_)
}
