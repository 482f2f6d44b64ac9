// A whole document, for the tests of those that are written in pages.
pub fn text_of<T: Paged>(document: T) -> Text {
  var all = List<u8>()
  write(document, page => all.extend(page))
  all.into_text() else panic("a document is text")
}

type Count = Int where 0 <= it <= 40

data Numbered { count: Count }

Numbered is Paged {
  fn page_count(self) -> Size { @count }

  fn fill(self, page: Size, edit out: List<u8>) { out.push(u8(page)) }
}

test "each page is written once, in order" (count: Count) {
  var ahead = List<u8>(), in_turn = List<u8>()
  write(Numbered { count }, page => ahead.extend(page))
  write_in_turn(Numbered { count }, page => in_turn.extend(page))
  expect ahead == List.filled_by(count, page => u8(page)) and in_turn == ahead
}
