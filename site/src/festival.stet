// The festival's clock. It plays each show in real time, lingers on the picture, and announces the
// next one.
import ./design/design { Design }
import ./design/gallery { Subject }
import ./rules/color { Color }
import ./rules/loading { Picture }
import ./rules/show { Show }
import ./rules/skyline { WindowId }
import ./rules/turns

const fastest_beats_a_second = 6.5
const hurried_beats_a_second = 50.0
const linger_seconds = 4.5
pub const flight_seconds = 10.0

// The page opens part of the way into the first show, when there's already something to watch.
const opening_beat = 64

pub type Pace = paused | steady | hurried

// A lantern that left by the roof door above this window. `seed` decides how it flies.
pub data Released { color: Color, window: WindowId, time: F64, seed: Int }

// `progress` says how far the lanterns are through the next beat, from 0.0 to 1.0. `flare` rises to
// 1.0 while a picture is held, and then dies away. A change of plan has to wait for the end of the
// current beat, and until then the show `is_outdated`.
pub type Festival {
  pub readonly show: Show,
  pub readonly design: Design,
  pub readonly subject: Subject,
  pub readonly pace: Pace = :steady,
  pub readonly progress: F64 = 0.0,
  pub readonly flare: F64 = 0.0,
  pub readonly time: F64 = 0.0,
  pub readonly announced_at: F64 = 0.0,
  pub readonly released: List<Released> = [],
  lingered: F64 = 0.0,
  is_outdated: Bool = false,
}
  // The show has the routes that were drawn, and the painting if it's on show.
  claim if not @is_outdated {
    identical(@show.rehearsal.routes, @design.routes)
      and @show.picture == (@design.painting_on_show() else @subject.picture())
  }
  // No picture is held while a change is waiting, or while lanterns are between windows.
  claim if @show.beats_left() == 0 { not @is_outdated and @progress == 0.0 }

// The festival's promise, in terms of the picture that's on show, whichever was chosen and
// whenever.
pub proof fn chosen_picture_appears_on_the_beat(festival: Festival, window: WindowId) {
  claim if festival.is_on_the_beat() and festival.show.is_reachable[window] {
    if festival.design.painting is some(painting) and not festival.design.is_put_away {
      festival.show.lanterns[window] == painting[window]
    } else {
      festival.show.lanterns[window] == festival.subject.picture()[window]
    }
  }
}

// No beat was played, and so no lantern came, went or changed.
spec fn stands_still(before: Show, after: Show) -> Bool {
  after.beat() == before.beat() and after.lanterns == before.lanterns
}

pub fn Festival.new(take design: Design) -> Festival {
  claim identical(result.design, design) and not result.is_outdated

  subject = Subject.all[0]
  var show = Show(design.routes, picture_for(design, subject))
  for _ in 0..min(opening_beat, show.beats_left() / 2) { show.play_beat() }
  Festival { show, design, subject }
}

pub fn Festival.is_on_the_beat(self) -> Bool { @show.beats_left() == 0 }

pub fn Festival.picture(self) -> Picture { picture_for(@design, @subject) }

fn picture_for(design: Design, subject: Subject) -> Picture {
  design.painting_on_show() else subject.picture()
}

pub fn Festival.title(self) -> Text {
  if @design.shows_gallery() { @subject.title } else { "Your Picture" }
}

pub fn Festival.redesign(edit self, take design: Design) {
  claim identical(@design, design) and @subject == old @subject
  claim @is_outdated == (@progress != 0.0)
  claim stands_still(old @show, @show)

  @change_plan(design, @subject)
}

// Goes back to the gallery, at this picture.
pub fn Festival.feature(edit self, subject: Subject) {
  claim identical(@design, Design { ..old @design, is_put_away: @design.is_put_away })
  claim @design.shows_gallery() and @subject == subject
  claim @is_outdated == (@progress != 0.0)
  claim stands_still(old @show, @show)

  var design = copy @design
  design.show_gallery()
  @change_plan(design, subject)
}

fn Festival.change_plan(edit self, take design: Design, subject: Subject) {
  if @progress == 0.0 { return @announce(design, subject) }
  (@design, @subject, @is_outdated) = (design, subject, true)
}

pub fn Festival.advance(edit self, seconds: F64) {
  claim terminates
  claim never panics except [turns.run_out_of_beats, "deep recursion"]
  claim identical(@design, old @design)

  // A change waits for no more than the current beat.
  claim stands_still(old @show, @show) or (@show.beat() > old @show.beat() and not @is_outdated)

  // However long a frame takes, the announced beat isn't skipped or moved.
  claim if not old @is_outdated and not old @is_on_the_beat() {
    @show.announced_beat() == old @show.announced_beat() and not @is_outdated
  }

  @time += seconds
  @flare = (@flare + seconds * (if @is_on_the_beat() { 7.0 } else { -1.2 })).clamp(0.0, 1.0)
  if @pace == :paused and @progress == 0.0 { return }
  if @is_on_the_beat() { @linger(seconds) } else { @pass_lanterns(seconds * @tempo()) }
}

// A pause lets the current beat finish, so that no lantern is left between two windows.
pub fn Festival.pause_or_play(edit self) {
  claim identical(@design, old @design) and identical(@show, old @show)

  @pace = if @pace == :paused { :steady } else { :paused }
}

pub fn Festival.step(edit self) {
  claim identical(@design, old @design) and stands_still(old @show, @show)
  claim old @is_on_the_beat() or identical(@show, old @show)

  if @is_on_the_beat() { @move_on() }
  (@pace, @progress) = (:paused, max(@progress, 0.001))
}

// Rushes ahead until the next picture is about to form.
pub fn Festival.hurry(edit self) {
  claim identical(@design, old @design) and stands_still(old @show, @show)
  claim old @is_on_the_beat() or identical(@show, old @show)

  if @is_on_the_beat() { @move_on() }
  @pace = :hurried
}

// The beat slows as a picture draws near, and picks up again as it dissolves.
fn Festival.tempo(self) -> F64 {
  if @pace == :hurried {
    return min(F64(@show.beats_left()) * 2.0, hurried_beats_a_second)
  }

  from_picture = min(@show.beats_left(), @show.played + 1)
  min(1.0 + F64(from_picture) * 0.6, fastest_beats_a_second)
}

fn Festival.pass_lanterns(edit self, beats: F64) {
  proved require @show.beats_left() > 0

  @progress += beats
  while @progress >= 1.0 {
    decreases (Int(@is_outdated), @show.beats_left())

    @release_lanterns()
    @show.play_beat()
    if @is_outdated {
      @show.announce(@design.routes, picture_for(@design, @subject))
      (@announced_at, @is_outdated) = (@time, false)
    }

    if @pace == :hurried and @show.beats_left() <= 2 { @pace = :steady }
    @progress = if @show.beats_left() == 0 or @pace == :paused { 0.0 } else { @progress - 1.0 }
  }
}

fn Festival.release_lanterns(edit self) {
  now = @time
  @released.retain(lantern => now - lantern.time < flight_seconds)
  for window in skyline.windows {
    if @show.next_move(window) == :out and @show.lanterns[window] is some(color) {
      seed = @show.beat() *% skyline.grid_size +% window
      @released.push(Released { color, window, time: now, seed })
    }
  }
}

fn Festival.linger(edit self, seconds: F64) {
  @lingered += seconds
  if @lingered >= linger_seconds { @move_on() }
}

fn Festival.move_on(edit self) { @announce(copy @design, @subject.next()) }

fn Festival.announce(edit self, take design: Design, subject: Subject) {
  @show.announce(design.routes, picture_for(design, subject))
  (@design, @subject) = (design, subject)
  (@lingered, @announced_at, @is_outdated) = (0.0, @time, false)
}
