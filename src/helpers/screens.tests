// Reading back what a screen shows.
import test_tabs { BrowserTab, css }

// What a table of standings shows for each voice, song by song.
pub fn shown_standings(tab: BrowserTab) -> List<Text> { tab.texts(css(".ask, .standing")) }

pub fn roll(tab: BrowserTab) -> List<Text> {
  tab.click("Who's coming")
  tab.texts(css(".roll li > div")).map(it => it.replace("No answer yet", "").trim())
}

pub fn rounds(tab: BrowserTab) -> List<Text> { tab.texts(css(".round h2")) }

pub fn left_out(tab: BrowserTab) -> Text { tab.texts(css(".left-out"))[0] }

// A round's rooms, each with its three singers from the top down.
pub fn rooms_in(tab: BrowserTab, round: Int) -> Text {
  shown = ":is(h3, strong, button, .outcome, .lacking, .empty-room)"
  tab.texts(css(".round:nth-of-type({round}) {shown}")).join(", ")
}
