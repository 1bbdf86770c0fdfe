// Words that may run over several lines, in which each number stays with its unit. Unlike no-break
// spaces, this leaves the text as it is for her to copy into a field.
pub view Prose(text: Str) {
  for index, piece in pieces(text) key index {
    if index % 2 == 0 { "{piece}" } else { <span class="quantity">{piece}</span> }
  }
}

// Every second piece is a number and the word after it. Feet also take their inches.
fn pieces(text: Str) -> List<Text> {
  var found = List<Text>(), rest = text
  while rest.bytes.find_where(c => c.is_digit()) is some(start) {
    var words = rest[start..].split(' ').list()
    words.truncate(if words.get(1) == "ft" { 4 } else { 2 })
    quantity = words.join(" ")
    found.push(rest[..start])
    found.push(quantity)
    rest = rest[start + quantity.size..]
  }

  found.push(rest)
  found
}

expect pieces("Swap 105 mm for 85 mm") == ["Swap ", "105 mm", " for ", "85 mm", ""]
expect pieces("15 ft 2 in long") == ["", "15 ft 2 in", " long"]
