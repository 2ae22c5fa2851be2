// Makes songs, and works the menu that lists them, for the tests of saving, deleting and Back.
import test_tabs { BrowserTab, css, open_tab }
import ./helpers { open_example }

// The titles under "Your songs".
pub fn listed(tab: BrowserTab) -> List<Text> {
  if tab.is_disabled("Your songs") { return [] }
  tab.click("Your songs")
  titles = tab.texts(css("[role=menuitem] .title"))
  tab.press("escape")
  titles
}

// The title of a song that `write_songs` made.
pub fn title(name: Str, tempo: Int = 120) -> Text { "{name} · 0 lifts, {tempo} bpm" }

pub fn names_listed(tab: BrowserTab) -> Text {
  listed(tab).map(title => Text(title.cut(' ').0)).join(" ")
}

pub fn delete_song(tab: BrowserTab, title: Str) {
  tab.click("Your songs")
  tab.click("Delete {title}")
}

// Songs that are alike have the same title. Rows count from 1.
pub fn delete_row(tab: BrowserTab, row: Int) {
  tab.click("Your songs")
  tab.click(css(".song:nth-of-type({row}) [aria-label]"))
}

// Makes a song of each name from "Just a ground floor". The last of them is left open.
pub fn write_songs(tab: BrowserTab, names: [Str]) -> BrowserTab {
  for name in names {
    open_example(tab, "Just a ground floor")
    tab.paste("Song name", name)
  }

  tab
}

pub fn three_songs() -> BrowserTab { write_songs(open_tab("/"), ["One", "Two", "Three"]) }
