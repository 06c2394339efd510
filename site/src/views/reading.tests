import test_tabs { BrowserTab, css }

// The large figures at the top of a screen.
pub fn headlines(tab: BrowserTab) -> List<Text> { tab.texts(css(".stats dt + dd")) }
