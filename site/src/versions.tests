// A model of Undo and Redo, which keeps a plain list of every version. Tests judge the page by
// this, so it mustn't use the page's own history.
import test_tabs { BrowserTab }

pub type Versions<T> { all: List<T>, now: Size = 0 }

// A reload starts afresh too.
pub fn Versions.new<T>(take first: T) -> Versions<T> { Versions { all: [first] } }

// The version that should be showing.
pub fn Versions.shown<T: Copy>(self) -> T { @all[@now] }

pub fn Versions.can_undo(self) -> Bool { @now > 0 }

pub fn Versions.can_redo(self) -> Bool { @now < @all.size - 1 }

pub fn Versions.add(edit self, take next: T) {
  @now += 1
  @all.truncate(@now)
  @all.push(next)
}

// These two press the tab's shortcut, and move the model to match.
pub fn Versions.undo(edit self, tab: BrowserTab) {
  tab.press_in("Copy link", "ctrl+z")
  if @can_undo() { @now -= 1 }
}

pub fn Versions.redo(edit self, tab: BrowserTab) {
  tab.press_in("Copy link", "ctrl+shift+z")
  if @can_redo() { @now += 1 }
}
