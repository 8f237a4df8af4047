test "spaces around a heading are dropped, and those inside it are kept" {
  space = each("", "  ", "\u{3000}", "\u{a0}", "\t", "\r\n")
  expect Heading.parse("{space}訓練\u{3000} DRILL{space}").text == "訓練\u{3000} DRILL"
  expect Heading.parse(space) fails :wrong_length
}

test "the limit is 40 code points, whatever their size, width or escapes" {
  filler = each("a", "震", "𠮷", "&", "\u{3099}", "\u{200b}")
  longest = "DRILL 訓練{filler.repeat(32)}"
  expect Heading.parse(" {longest} ").text == longest
  expect Heading.parse("{longest}{filler}") fails :wrong_length
}

test "a character that could break the line or reverse its words is refused" {
  control = each("\n", "\r", "\t", "\u{0}", "\u{1b}", "\u{7f}", "\u{85}", "\u{2028}", "\u{202e}")
  expect Heading.parse("訓練{control}DRILL") fails :has_control
}

test "a heading that a viewer could take for a real alert's is refused" {
  text =
    each("緊急地震速報", "earthquake alert", "DRILL 緊急地震速報", "訓練 earthquake alert", "x")
  expect Heading.parse(text) fails :unmarked
}

test "the words for a drill may be anywhere, in either case" {
  text = each("訓練DRILL", "DRILL: 地震速報（訓練）", "Earthquake drill / 防災訓練")
  expect Heading.parse(text).text == text
}

test "one DRILL has to stand apart from the letters A to Z" {
  letter = each("a", "z", "A", "Z")
  other = each("", "1", "_", "@", "[", "`", "\{", "é", "Ａ")
  expect Heading.parse("訓練{letter}DRILL{other}") fails :inside_word
  expect Heading.parse("{other}drill{letter}訓練") fails :inside_word
  expect Heading.parse("訓練 drilldrill") fails :inside_word

  text = "{letter}DRILL 訓練{other}Drill{other} DRILL{letter}"
  expect Heading.parse(text).text == text
}

test "a listed denial is refused wherever it is, even beside a true mark" {
  denial = each("訓練ではありません", "訓練ではない", "訓練ではなく", "NOT A DRILL", "nOt a DriLl")
  text = each("{denial} 訓練 DRILL", "訓練 DRILL {denial}", "訓練 DRILL x{denial}x")
  expect Heading.parse(text) fails :denies_drill
}
