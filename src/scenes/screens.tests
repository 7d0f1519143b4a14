// What a page shows, and the taps that several scenes make on it.
import test_tabs { BrowserTab, css }
import server/scenarios { becomes_true }

// The same as `texts`, but for the narrow space that some browsers put before "PM".
pub fn texts_with_times(tab: BrowserTab, selector: Str) -> List<Text> {
  tab.texts(css(selector)).map(it => it.replace("\u{202f}", " "))
}

// What the header says when the page has lost the server.
pub fn signal_line(tab: BrowserTab) -> Text { texts_with_times(tab, ".no-signal").join("|") }

// ## Look up

pub fn picked_event(tab: BrowserTab) -> Text {
  tab.texts(css(".event-picker [aria-pressed=true]")).join("")
}

// All that the sign says, which is nothing until all three are picked.
pub fn sign(tab: BrowserTab) -> Text { tab.texts(css(".sign")).join("") }

// Picks these, unless they're picked already, and returns the sign.
pub fn sign_for(tab: BrowserTab, picks: [Str]) -> Text {
  for pick in picks {
    if tab.texts(css(".picker [aria-pressed=true]")).has(pick) { continue }

    // On a phone a list is folded down to its pick, which unfolds it.
    for folded in tab.texts(css(".folded [aria-pressed=true]")) {
      if not tab.is_visible(css(".picker button", text: pick)) {
        tab.click(css(".picker button", text: folded))
      }
    }

    tab.click(css(".picker button", text: pick))
  }

  sign(tab)
}

pub fn comes_to_say(tab: BrowserTab, text: Str) -> Bool {
  becomes_true(5s, () => sign(tab) == text)
}

// Makes this today's event, and closes the page. Returns what it said of the event.
pub fn announce_on(phone: BrowserTab, event: Str) -> Text {
  phone.click(event)
  phone.click("Make this today's event")
  said = texts_with_times(phone, ".today small").join("")
  phone.close()
  said
}

// ## Lots

pub fn lot_rows(tab: BrowserTab) -> List<Text> { texts_with_times(tab, ".lots > li") }

pub fn mark_by_form(tab: BrowserTab, lot: Str, replacement: Str, note: Str = "") {
  tab.click("Mark {lot} full")
  tab.type("Replacement", replacement)
  tab.type("Note", note)
  tab.click(css("dialog .primary"))
}

// ## Crew and History

pub fn rename_from_crew(office: BrowserTab, handle: Str, name: Str) {
  office.visit("/people")
  office.click("Manage {handle}@example.com")
  office.click("Rename")
  office.type("Name", name)
  office.click("Save")
}

pub fn bylines(tab: BrowserTab) -> List<Text> {
  tab.visit("/history")
  tab.texts(css(".what > small"))
}
