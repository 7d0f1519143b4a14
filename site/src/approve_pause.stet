// A change to the list of drafts can put another draft's Approve under a finger, so the buttons are
// off for a moment after each one.
import router
import ../../share/book { Book }
import ../../share/impact
import ../../src/drafts { ListedDraft }

const lasts = 2s

// What the cards are drawn from.
data Cards { drafts: List<ListedDraft>, book: Book }

// This is outside the screen, which starts over if Back has shown it out of date.
var drawn: Cards? = none

action pause() {
  restart if running

  // A long list is slow to draw, and it's only on the screen once a whole frame has gone by.
  for _ in 0..2 { _ = await Window.next_frame() }
  await sleep(lasts)
}

// Opening Drafts isn't a change.
task forget_on_leaving {
  run while router.shown_url().cut('#').0.cut('?').0 != "/drafts"

  @drawn = none
  pause.stop()
}

pub helper approve_pause(listed: List<ListedDraft>, book: Book) {
  pub live is_on = pause.running

  task watch_cards {
    restart on listed, book

    cards = Cards { drafts: listed, book }
    if @drawn is some(was) and not was.reads_as(cards) { pause() }
    @drawn = cards
  }
}

// A change to the book alone can add or remove a line of a draft's effects.
fn Cards.reads_as(self, other: Cards) -> Bool {
  @drafts == other.drafts
    and (@book == other.book or @drafts.all(it => {
      impact.shifts(@book, it.proposal.change) == impact.shifts(other.book, it.proposal.change)
    }))
}
