// Opens the page for a test, and lets time pass in it.
import test_tabs { BrowserTab, open_tab, wait }

// Ten frames a second keeps a long test quick, and the game still runs at its full speed.
pub fn open_game(address: Str = "/") -> BrowserTab {
  tab = open_tab(address)
  tab.resize(1200, 800)
  tab.set_frame_rate(10)
  wait(200ms)
  tab
}

// Every frame has to be drawn, so this is quicker in a tiny window.
pub fn stand_for(tab: BrowserTab, time: Duration) {
  tab.resize(60, 160)
  wait(time)
  tab.resize(1200, 800)
}
