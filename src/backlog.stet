// What has been drawn, and is waiting for the terminal to take it.
//
// Left to itself, the event loop meets a stalled terminal by letting its timers run on and leaving
// the keys unread. With a backlog in between, it never waits for long, so keys are read as they're
// pressed, and the view can be told to hold the tune.
import screen_io { ScreenIo }
import tasks

// A frame that takes the terminal any longer than this is a stall.
const patience = 50ms

const changed = tasks.Notify.new()

pub shared port Backlog = Unsent { add, text, remove_first, is_empty }

default Backlog = Unsent {}

pub type Unsent { waiting: Text = "" }

fn Unsent.add(edit self, text: Str) {
  @waiting.add(text)
  changed.wake_all()
}

fn Unsent.text(self) -> Text { @waiting }

fn Unsent.remove_first(edit self, bytes: Size) {
  @waiting = Text(@waiting[bytes..])
  changed.wake_all()
}

pub fn Unsent.is_empty(self) -> Bool { @waiting.is_empty() }

// The terminal as the event loop sees it. All output goes through the backlog, to stay in order.
pub data Queued {}

pub Queued is ScreenIo {
  forward size, palette, is_full_screen, hold, release, read, wait_for_resize

  fn draw(self, text: Str) -> ScreenIo.draw {
    Backlog.add(text)
    wait_until_sent(patience)
    :done
  }

  fn write(self, text: Str) { Backlog.add(text) }

  fn suspend(self) -> ScreenIo.suspend {
    wait_until_sent(forever)
    ScreenIo.suspend()
  }
}

fn wait_until_sent(time_limit: Duration) {
  _ = changed.wait_until(time_limit, () => Backlog.is_empty())
}

// Runs the event loop, and beside it sends the backlog as fast as the terminal takes it.
pub fn send_during<R: Plain>(event_loop: fn() -> R) -> R {
  ending = tasks.cancel_when(() => {
    ended = event_loop()
    wait_until_sent(forever)
    ended
  }, keep_sending)

  // A signal cancels the sending, and the terminal still has to be put back.
  ScreenIo.write(Backlog.text())
  ending
}

fn keep_sending() {
  while changed.wait_until(forever, () => not Backlog.is_empty()) {
    text = Backlog.text()
    if ScreenIo.draw(text) is not :done { return }
    Backlog.remove_first(text.size)
  }
}
