// The page as a whole.
import shading { vec2 }
import test_tabs
import ./helpers/looks { color_at, is_paper, shows_below }
import ./helpers/pages { on_stamp, open_studio }

with test_tabs

test "the page opens on a row of her printed stamps" {
  set_time_limit(5m)
  tab = open_studio(address: "/")
  for across in 0..3 {
    expect shows_below(tab, on_stamp(F32(across), 0, vec2(80, 0)), 8, frame => not is_paper(frame))
    expect is_paper(color_at(tab, on_stamp(F32(across), 1, vec2(80, 8))))
  }
}
