// Picks a folder's pages from its names, and puts them in order.

// Leaves out hidden files. Numbers sort by their value, so page-2 comes before page-10.
pub fn sorted(names: [Text]) -> List<Text> {
  names.filter(name => not name.starts_with(".")).sorted_by(name => (sort_key(name), copy name))
}

// Writes each number with its length in front, so that a shorter one sorts first.
fn sort_key(name: Str) -> List<u8> {
  name.bytes.chunks_by(byte => byte.is_digit()).flat_map(run => {
    if not run[0].is_digit() { return run.lower_ascii() }
    digits = run[run.skip(0, "0")..]
    concat([digits.size.zero_pad(4), digits])
  })
}
