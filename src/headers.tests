import ./transcript

test boundary_in {
  "@Bg:\tFrog \u{a0}Story "       => :begin("frog story")
  "@EG : CANCIO\u{301}N"          => :end("canción")
  "@g\u{200f}:\u{200f} page: one" => :next("page: one")
  "@G"                            => :next("")
  "@Bg:"                          => :begin("")
  "@End"                          => :session_end
  "@end\u{feff}@UTF8"             => :session_end
  "@G Ana"                        => :no_colon
  "@Eg\tAna"                      => :no_colon
  "@G：Ana"                       => :no_colon
  "@Bg page: one"                 => :no_colon
  "@Game: story"                  => none
  "@End of tape"                  => none
  "@Comment: @G: story"           => none
  "%G: story"                     => none
}

test "the header names the languages" {
  expect transcript.parse("@Languages:\tSPA,eng , fra\n*CHI: a", "CHI").turns[0].languages
    == ["spa", "eng", "fra"]
  expect transcript.parse("@languages : spa,\n\teng\n*CHI: a", "CHI").turns[0].languages
    == ["spa", "eng"]
}

test "no other line names the languages" {
  label = each("@Language of CHI", "@Languages of MOT", "@L1 of CHI", "%Languages", "*Languages")
  expect transcript.parse("@Languages: eng\n{label}: spa\n*CHI: a", "CHI").turns[0].languages
    == ["eng"]
}

test "a @Languages header holds from its line until the next" {
  turns = transcript.parse(
    "*CHI: a\n@Languages: eng\n*CHI: b\n*CHI: c\n@Languages: spa\n*CHI: d",
    "CHI",
  ).turns
  expect turns.map(turn => turn.languages.join(" ")) == ["", "eng", "eng", "spa"]
}
