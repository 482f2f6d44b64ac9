import ./samples { flaw_at, metre_pipe }

// The claims don't say that this ends, or that it's quick.
test "a long chain of links is followed to its root" {
  count = 20_000
  is_rising = each(true, false)
  var links = List.filled_by(count, i => link_to(if is_rising { i + 1 } else { max(i - 1, 0) }))
  links[if is_rising { count - 1 } else { 0 }] = root_link

  made = Groups(List.filled(count, flaw_at(1, 2).packed()), links, proof_only(metre_pipe))
  expect made.ends == [count] and made.members == List.filled_by(count, i => i)
}
