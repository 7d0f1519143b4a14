// What the header says when the page has lost the server. Stet's own notices lie over the tabs.
import locale
import notices { Notice, Notices }
import tab
import ../../share/book { Book }
import ../../share/mark { Marks }
import ../../src/answers
import ../../src/marks

const check_every = 15s
const overdue_after = 45s

// `book` and `heard_marks` are those that the screens answer from.
pub view SignalLine(book: Book, heard_marks: Marks) {
  var current_at = Clock.now()
  var now = Clock.now()
  var is_overdue = false
  live is_reported = notices.all.any(is_lost_touch)

  // Hearing of no change doesn't show that there was none, so this asks. The server only sends the
  // book or the marks if they differ.
  task confirm_book {
    run while tab.visible and not Server.session_ended
    restart on book, heard_marks, @is_reported

    loop {
      asked_at = Clock.now()
      is_current = (await Server.answers.approved() == book
          and await Server.marks.current() == heard_marks) catch _ {
        false
      }

      if is_current { (@current_at, @is_overdue) = (asked_at, false) }
      await sleep(check_every)
    }
  }

  // A phone that has just come out of a pocket gets one pause in which to hear from the server.
  task watch_clock {
    run while tab.visible

    loop {
      @now = Clock.now()
      await sleep(2s)
      @is_overdue = Clock.now() - @current_at > overdue_after
    }
  }

  if @is_reported or @is_overdue {
    <p class="no-signal">"No signal. Rules as of {time_text(@current_at, @now)}"</p>
  }
}

fn time_text(at: Moment, now: Moment) -> Text {
  is_today = locale.local_date(at) is some(day) and day == locale.local_date(now)
  if is_today { locale.moment_time(at) } else { locale.date_time(at) }
}

// A notice that's given no text here is shown in its usual place.
pub view SignalNotices() {
  <Notices status class="signal-notices">
    view show(notice) {
      if is_lost_touch(notice) {
        <span class="sr-only">"The rules may have changed."</span>
      } else if notice.kind is :waiting | :out_of_date | :saved_but_out_of_date {
        <NoticeRow notice={notice}/>
      }
    }
  </Notices>
  <Notices class="signal-notices">
    view show(notice) {
      if notice.kind is :unreachable | :uncertain and notice.form is none {
        <NoticeRow notice={notice}/>
      }
    }
  </Notices>
}

view NoticeRow(notice: Notice) {
  <div class="row notice-row"><span>{notice.text}</span><notices.Buttons notice={notice}/></div>
}

// The line stands in for this notice. One that offers a reload is about more than the rules.
fn is_lost_touch(notice: Notice) -> Bool {
  notice.kind is :out_of_date and notice.choices.all(it => it.choice is :dismiss)
}
