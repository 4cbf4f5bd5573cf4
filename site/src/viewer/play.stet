// The loop that steps the world, does what the viewer asks, and draws each frame.
import browser
import gpu
import graphics
import widgets/dialog
import widgets/toasts
import ../draw/scene
import ../rules/clock { ticks_per_second }
import ./aim
import ./card { Card, Subject }
import ./double_taps { Tap }
import ./portrait { Portrait }
import ./report { Report }
import ./session { Ending, Intent, Loss, Session }
import ./stage
import ./toolbar
import ./viewpoint
import ./wording

const milliseconds_between_reports = 200.0

pub var has_gpu: Bool? = none
pub var latest: Report? = none
pub var followed: Portrait? = none
pub var open_card: Card? = none

var opened: Subject? = none
var report_due = 0.0

pub live is_mystery = @latest?.is_mystery == true

// What a tap would do where the viewer is aiming.
pub var intent = Intent.nothing

// The session is large and always changing, so the loop keeps it, and handlers leave it requests.
pub type Request = tap(Tap) | end(Ending) | agree_to(Ending)
var requests: List<Request> = []

pub fn ask(request: Request) { @requests.push(request) }

// The card comes with the next frame, in place of any other.
pub fn open(subject: Subject) { (@opened, @report_due) = (subject, 0.0) }

pub fn close_card() { (@opened, @open_card) = (none, none) }

// A browser may take its GPU away, as after a long sleep, and then have none for a while.
task find_gpu {
  loop {
    @has_gpu = await gpu.start()
    if @has_gpu == true {
      await gpu.lost()
      @has_gpu = none
    }

    await sleep(2s)
  }
}

// The world keeps nothing on the GPU, so it carries on if that's lost.
task play {
  run while stage.screen is some(canvas)

  var session = Session.opening()
  var last_frame = await Window.next_frame(), ticks_due = 0.0
  loop {
    now = await Window.next_frame()

    // A hidden tab gets no frames, so the gap is limited.
    seconds = min(now - last_frame, 250.0) / 1000.0
    last_frame = now
    if not ask_first.running {
      ticks_due += seconds * F64(ticks_per_second * toolbar.speed.factor)
    }

    while ticks_due >= 1.0 {
      session.step()
      ticks_due -= 1.0
    }

    for request in replace(edit @requests, []) { grant(request, edit session) }
    take_aim(session, canvas, F32(ticks_due), seconds)
    if @has_gpu == true { draw(session, canvas, F32(ticks_due)) }
    if now >= @report_due {
      @latest = report.of(session)
      @followed = viewpoint.followed.map(id => portrait.of(id, session.world))
      @open_card = @opened.map(subject => card.of(subject, session))
      @report_due = now + milliseconds_between_reports
    }
  }
}

fn grant(request: Request, edit session: Session) {
  // A garden is only replaced by the method that refuses an unagreed loss.
  claim never uses Session.new except [Session.end]

  match request {
    :tap(touch) => tap(touch, edit session)
    :end(ending) => end(ending, false, edit session)
    :agree_to(ending) => end(ending, true, edit session)
  }
}

fn end(ending: Ending, is_agreed: Bool, edit session: Session) {
  if session.end(ending, is_agreed, u32(Random.below(1_000_000))) is some(loss) {
    ask_first(ending, loss)
  } else if ending != :give_up {
    viewpoint.show_all()
    close_card()

    // The old panel's links would open complaints from a garden that's gone.
    @report_due = 0.0
  }
}

// The world stands still until the question has been answered.
action ask_first(ending: Ending, loss: Loss) {
  skip if running

  (question, yes) = wording.question(ending)
  is_agreed = await dialog.confirm(
    question,
    detail: wording.warning(loss),
    accept: yes,
    decline: "No, keep watching",
    is_destructive: true,
  )
  if is_agreed { ask(:agree_to(ending)) }
}

fn tap(touch: Tap, edit session: Session) {
  if touch.is_repeat(toolbar.tool, session) { return }

  match session.tap(toolbar.tool, touch.at) {
    :accuse(_) if session.mystery is none =>
      toasts.show("That's the one. Now you can see its spots.", kind: :success)
    :accuse(_) => toasts.show("That bush is innocent. Keep watching.")
    :follow(id) => viewpoint.follow(id)
    :inspect_patch(patch) => open(:patch(patch))
    :inspect_bush(id, _) => open(:bush(id))
    :blocked(obstacle) => toasts.show(wording.refusal(obstacle), duration: 2.5s)
    else => {}
  }
}

// Points the view, and works out what the viewer is aiming at.
fn take_aim(session: Session, canvas: HTMLCanvasElement, between_ticks: F32, seconds: F64) {
  viewpoint.fit(canvas)
  if viewpoint.followed is some(id) {
    ant = session.world.ants[id]
    viewpoint.keep_up_with(ant.was_at.mix(ant.at, between_ticks), seconds)
  }

  @intent = if aim.place() is some(at) { session.intent(toolbar.tool, at) } else { :nothing }
}

fn draw(session: Session, canvas: HTMLCanvasElement, between_ticks: F32) {
  graphics.resize_to_display(canvas, most_pixels: 3_000_000)
  scene.draw(session, @intent, viewpoint.followed, between_ticks, canvas, viewpoint.lens.camera())
}
