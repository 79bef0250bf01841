const trillion = 1_000_000_000_000

fn shortest_fit(texts: [Str], alphabet_size: Int, count: Size, longest: Size) -> Size? {
  measure(texts.map(text => text.char_list()), alphabet_size).shortest_fit(count, longest)
}

test shortest_fit {
  ["0", "10"], 2, 1, 8       => 2
  ["0", "10"], 2, 2, 8       => 3
  ["0", "10"], 2, 3, 8       => 4
  ["0", "10"], 2, 3, 3       => none
  ["0", "1"], 3, 2, 8        => 2
  ["0", "1"], 2, 1, trillion => none
  ["0", "1", "00"], 2, 1, 8  => none
  [""], 2, 1, trillion       => none
  [], 2, 1, 0                => 0
  [], 2, trillion, 39        => none
  [], 2, trillion, trillion  => 40
  [], 1, 1, trillion         => 0
  [], 1, 2, trillion         => none
}
