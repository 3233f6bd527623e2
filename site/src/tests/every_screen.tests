// What has to hold on all the screens.
import test_tabs { css, open_tab }

with test_tabs

const screens = [
  "/", "/sites/1", "/machines/2", "/modules", "/modules/111", "/bulletins", "/bulletins/4",
  "/catalog", "/sites/1/report",
]

test "every screen fits a phone" {
  set_time_limit(120s)
  tab = open_tab("/")
  tab.resize(360, 740)
  for screen in screens {
    tab.visit(screen)
    expect not tab.overflows_horizontally(css("html"))
  }
}

test "random use never makes a screen panic" {
  set_time_limit(5m)
  open_tab(screens[each(0..screens.size)]).run_random_steps(40)
}
