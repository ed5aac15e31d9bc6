import ./samples { recess, strapped, wall }

test "a problem that the piece has isn't repeated for its strap, but another one is given" {
  expect strapped(recess("2", "4")).snags() == [:deep_channel]
  expect strapped(recess("4", "1/4")).snags() == [:short_flange(:side)]
  expect strapped(wall("44", "3")).snags() == [:wide_blank]
  expect strapped(recess("3/4", "1/4")).snags()
    == [:short_flange(:side), :short_strap_flange(:floor)]
}
