// What has been drawn, and is waiting for the terminal to take it.
//
// Left to itself, the event loop meets a stalled terminal by letting its timers run on and leaving
// the keys unread. With a backlog in between, it never waits for long, so keys are read as they're
// pressed, and the view can be told to hold the tune.
//
// A stall shows only when there's something to send. So the tune can run on until the screen next
// changes, which lane.stet's `ticks_per_column` keeps to a quarter of a second.
import screen_io { ScreenIo }
import tasks

// How long the event loop waits for a frame to be taken, so that one that's merely on its way isn't
// mistaken for a stall. No key is read meanwhile, and an Esc that's read together with the next key
// is lost as one Alt key. So it's just one tick at full speed, which is when the next frame is due.
const patience = 50ms

const changed = tasks.Notify.new()

// The program's one backlog, which the event loop adds to and the sending task empties.
pub shared port Backlog = BacklogStore { add, text, remove_first, is_empty }

default Backlog = BacklogStore {}

// What holds the backlog's text. Everything else reaches it through the port.
pub type BacklogStore { waiting: Text = "" }

fn BacklogStore.add(edit self, text: Str) {
  @waiting.add(text)
  changed.wake_all()
}

fn BacklogStore.text(self) -> Text { @waiting }

fn BacklogStore.remove_first(edit self, bytes: Size) {
  @waiting = Text(@waiting[bytes..])
  changed.wake_all()
}

pub fn BacklogStore.is_empty(self) -> Bool { @waiting.is_empty() }

// What the event loop is given in place of the terminal. It holds nothing itself, and puts all of
// its output in the backlog, to stay in order.
pub data ScreenViaBacklog {}

pub ScreenViaBacklog is ScreenIo {
  forward size, palette, is_full_screen, hold, release, read, wait_for_resize

  fn draw(self, text: Str) -> ScreenIo.draw {
    Backlog.add(text)
    wait_until_sent(patience)
    :done
  }

  fn write(self, text: Str) { Backlog.add(text) }

  fn suspend(self) -> ScreenIo.suspend {
    wait_until_sent(forever)
    ScreenIo.suspend()
  }
}

fn wait_until_sent(time_limit: Duration) {
  _ = changed.wait_until(time_limit, () => Backlog.is_empty())
}

// Runs the event loop, and beside it sends the backlog as fast as the terminal takes it.
pub fn send_during<R: Plain>(event_loop: fn() -> R) -> R {
  ending = tasks.cancel_when(() => {
    ended = event_loop()
    wait_until_sent(forever)
    ended
  }, keep_sending)

  // A signal cancels the sending, and the terminal still has to be put back.
  ScreenIo.write(Backlog.text())
  ending
}

fn keep_sending() {
  while changed.wait_until(forever, () => not Backlog.is_empty()) {
    text = Backlog.text()
    if ScreenIo.draw(text) is not :done { return }
    Backlog.remove_first(text.size)
  }
}
