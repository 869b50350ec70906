test "names sort as a person would number them" {
  names: List<Text> = ["p10.png", ".DS_Store", "P2.png", "p01.png", "p1.png", "p0.png", "annex.png"]
  expect sorted(names) == ["annex.png", "p0.png", "p01.png", "p1.png", "P2.png", "p10.png"]
}

test "any two page numbers keep their order" (first: u32, second: u32) {
  (low, high) = (min(first, second), max(first, second))
  expect sorted(["scan {high}.png", "scan {low}.png"]) == ["scan {low}.png", "scan {high}.png"]
}
