// At 8 kbit/s, a byte lasts a millisecond.
fn span_between(from: Str?, to: Str?, tag_length: Size = 0) -> Span {
  between(from, to, 8).span(tag_length)
}

test "either end may be left out" {
  expect between(none, none, none) is :everything
  expect span_between("5", none) == Span { start: 5 }
  expect span_between(none, "5") == Span { end: 5 }
}

test "a tag moves only the times" {
  expect span_between("0:00", "20", tag_length: 16) == Span { start: 16, end: 20 }
  expect span_between("12", "0:00.001", tag_length: 16) == Span { start: 12, end: 17 }
  expect span_between(none, "0:00", tag_length: 16) == Span { end: 16 }
}

test "an end has to be after its start, once the tag has moved them" {
  expect between("5", each("5", "4"), none) fails :ends_too_soon
  expect between("0:01", "0:01", 8) fails :ends_too_soon
  expect between(none, "0", none) fails :ends_too_soon
  expect span_between(none, "0:00") fails :ends_too_soon
  expect span_between("0:00", "16", tag_length: 16) fails :ends_too_soon
}

test "a position that a cue list would refuse names its option" {
  expect between(each("", "-1", "1.5", " 1"), none, 8) fails :bad_position(:from, :bad_position)
  expect between("1", "72057594037927937", 8) fails :bad_position(:to, :too_far)
  expect between("0:01", none, none) fails :bad_position(:from, :no_bitrate)

  last_time = "1200959900632:07.926"
  expect span_between(last_time, none, tag_length: 10) == Span { start: 1 << 56 }
  expect span_between(last_time, none, tag_length: 11) fails :bad_position(:from, :too_far)
}

fn span_of_chapter(title: Str, list: Str, tag_length: Size = 0) -> Span {
  entries = cues.parse(list, 8)
  chapter(title, entries).span(tag_length, cues.place(entries, tag_length))
}

test "a chapter ends at the next one in playing order, which a tag may change" {
  list = "30 chapter C\n5 take B\n0:00.010 chapter B\n2 chapter A\n31 take 1"
  expect span_of_chapter("A", list) == Span { start: 2, end: 10 }
  expect span_of_chapter("B", list) == Span { start: 10, end: 30 }
  expect span_of_chapter("C", list) == Span { start: 30 }
  expect span_of_chapter("C", list, tag_length: 25) == Span { start: 30, end: 35 }
}

test "of two chapters at one position, only the later line has any audio" {
  list = "4 chapter A\n4 chapter B\n9 chapter"
  expect span_of_chapter("A", list) fails :ends_too_soon
  expect span_of_chapter("B", list) == Span { start: 4, end: 9 }
}

test "a title has to be exactly one chapter's" {
  list = "0 chapter One\n1 take Two\n2 chapter Again\n3 chapter Again"
  expect span_of_chapter(each("one", "On", "One ", "Two", ""), list) fails :no_chapter(_)
  expect span_of_chapter("Again", list) fails :several_chapters(_)
}

test "a refusal quotes a title as it was written" {
  title = `The "Mad" Tea\Party`
  expect "{Refusal.no_chapter(title)}" == `no chapter cue has the title "The "Mad" Tea\Party"`
}
