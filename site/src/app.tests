import test_tabs { css, open_tab, wait }

with test_tabs

test "each lane of the stage has a braid in it, with bare cloth between" {
  tab = open_tab("/")
  wait(100ms)
  stage = css(".stage")
  box = tab.bounding_box(stage)
  for lane in 0..3 {
    hair = tab.color_at(stage, box.width / 2.0, box.height / 3.0 * (F64(lane) + 0.44))
    expect hair.a == 255 and hair.r > hair.b
    expect tab.color_at(stage, box.width / 2.0, box.height / 3.0 * (F64(lane) + 0.02)).a == 0
  }
}
