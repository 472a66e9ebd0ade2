expect Span {}.part_of("abc", 7) == "abc".bytes
expect Span { start: 8, end: 9 }.part_of("abc", 7) == "b".bytes
expect Span { start: 2, end: 7 }.part_of("abc", 7).is_empty()
expect Span { start: 10 }.part_of("abc", 7).is_empty()

expect Span { end: 7 }.is_over_at(7) and not Span { end: 7 }.is_over_at(6)
expect not Span {}.is_over_at(1 << 56)
