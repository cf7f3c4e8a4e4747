// What a tab shows, for the page tests. Nothing here changes the tab.
import test_tabs { BrowserTab, css }

// Every patch of the print at `place`.
pub fn drawing(tab: BrowserTab, place: Str) -> List<Text?> {
  List.filled_by(
    32,
    patch => tab.attribute(css("{place} .fingerprint > path:nth-child({patch + 1})"), "d"),
  )
}

pub fn finding(tab: BrowserTab) -> List<Text> { tab.texts(css(".finding > *")) }

// The suspect whom the mystery print lies over, if any.
pub fn covered(tab: BrowserTab) -> List<Text> { tab.texts(css(".covered strong")) }

pub fn problems(tab: BrowserTab) -> List<Text> { tab.texts(css(".problem")) }

// Each line of the standings, as "place | name | round | total".
pub fn standings(tab: BrowserTab) -> List<Text> {
  tab.texts(css(".standings td")).chunks(4).map(cells => cells.join(" | "))
}

pub fn room_and_page(tab: BrowserTab) -> Text { tab.texts(css(".standings > p"))[0] }

pub fn round(tab: BrowserTab) -> Text { tab.texts(css(".standings h3"))[0] }

pub fn yet_to_write(tab: BrowserTab) -> List<Text> { tab.texts(css(".notes-wanted button")) }
