test "a tab reaches the next stop" {
  expect Ruler {}.expand("a\tb\t\tc") == "a       b               c".bytes
  expect Ruler { tab_size: 4 }.expand("abcd\te") == "abcd    e".bytes
  expect Ruler { tab_size: 4 }.visible("\ta \t") == "    a".bytes
}

test "each way of counting characters outside ASCII" {
  expect Ruler {}.width("é日x") == 4
  expect Ruler { counting: :as_nothing }.width("é日x") == 1
  expect Ruler { counting: :as_one }.width("é日x") == 3
  expect Ruler { counting: :by_bytes }.width(concat(["é日x", [0xe9]])) == 7
  expect Ruler {}.width(['a', 0xe9, 'b']) == 2  // `diff` gives no room to a byte that isn't UTF-8.
}

test "text from a column on keeps its tabs" {
  expect Ruler {}.from_column("left\t\tright", 8) == "\tright".bytes
  expect Ruler {}.from_column("left\tright", 6) == "  right".bytes
  expect Ruler {}.from_column("left", 6).is_empty()
}

test "expanding tabs doesn't change a text's width" (words: List<Text>, counting: Counting) {
  ruler = Ruler { tab_size: each(2, 8), counting }
  text = words.join("\t")
  expect ruler.width(ruler.expand(text)) == ruler.width(text)
  expect not ruler.expand(text).has('\t')
}
