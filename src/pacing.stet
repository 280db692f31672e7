// The rules for when a desk rests, starts afresh, gives up an attempt or gives way. They decide how
// soon a request is served, and no proof that its outcome is right depends on them.
import ./messages { Message }
import ./operations { Operation, must_see }

// An attempt is given up after this many ticks without a new answer.
pub const patience = 8

// A desk is starved once this many attempts in a row have been overtaken, which takes a few
// minutes. Resting gets it past a few rivals, but not past a steady stream of them.
pub const starving_streak = 40

// A desk gives way for this many ticks, which is long enough for another's attempt.
pub const giving_way_ticks = 4

// A stamp that was picked before a wait would leave out what was completed during it. So a request
// that has had to ask again is delayed. It goes on only until a read quorum has answered, which
// shows that the wait is over, and then starts afresh. That attempt isn't started over for being
// slow, or lost messages could keep it from ever ending.
//
// An attempt that's given up as it gathers is stalled. It goes on asking with the same stamp, only
// to learn when the wait is over, since each new stamp would overtake requests that can proceed.
// Its answers may then be hours apart, so they earn no fresh start, and the request begins anew.
type Pace = prompt | delayed | afresh | stalled

// How the desk's first request has fared.
data Progress {
  pace: Pace = :prompt,
  setbacks: Size = 0,         // How often rivals have overtaken it.
  streak: Size = 0,           // How many of those came since it last ran out of patience.
  look_setbacks: Size = 0,    // How often looks have overtaken it since a rival did.
  holds_looks: Bool = false,  // Whether it was a look that overtook the last attempt.
}

pub type Pacing {
  operation: Operation,
  progress: Progress = Progress {},
  ticks_to_give_way: Size = 0,  // This is the desk's, so it outlasts a request.
}

pub fn Pacing.new(operation: Operation) -> Pacing { Pacing { operation } }

// The request has been completed, or has gone back to waiting its turn.
pub fn Pacing.forget_request(edit self) { @progress = Progress {} }

// Waiting for answers

pub fn Pacing.note_asking_again(edit self) {
  if @progress.pace == :prompt { @progress.pace = :delayed }
}

// A fresh start took two rounds to earn, so it isn't given up as soon.
pub fn Pacing.is_out_of_patience(self, quiet_ticks: Int) -> Bool {
  quiet_ticks >= if @progress.pace == :afresh { 2 * patience } else { patience }
}

pub fn Pacing.give_up(edit self, is_gathering: Bool) {
  @progress.pace = if is_gathering { :stalled } else { :delayed }

  // Nobody should give way to a request that can't get through anyway.
  @progress.streak = 0
  @progress.holds_looks = false
}

// Whether the request has waited, so that a read quorum's histories would only start it over.
pub fn Pacing.must_start_over(self) -> Bool { @progress.pace is :delayed | :stalled }

pub fn Pacing.start_over(edit self) {
  @progress.pace = if @progress.pace == :delayed { :afresh } else { :prompt }
}

// Resting after being overtaken

pub fn Pacing.note_overtaken(edit self, by: Operation) {
  @progress.holds_looks = not by.records()
  if by.records() {
    @progress.setbacks += 1
    @progress.streak += 1
    @progress.look_setbacks = 0
  } else {
    @progress.look_setbacks += 1
  }
}

// `dice` is a random number. The more often a request is overtaken, the longer it tends to rest, so
// that rivals don't overtake each other forever. But it doesn't rest while looks wait for it.
pub fn Pacing.has_rested(self, dice: Size) -> Bool {
  @progress.holds_looks or dice % (@progress.setbacks + 1) == 0
}

// Asking others to give way

// If so, it asks its rivals to give way while it rests.
pub fn Pacing.is_starved(self) -> Bool { @progress.streak >= starving_streak }

// For how many ticks it asks looks to hold back, if it does. They start again if the pleas are lost
// for a while, so each setback asks for a longer pause.
pub fn Pacing.pause_for_looks(self) -> Size? {
  if @progress.holds_looks { giving_way_ticks * @progress.look_setbacks } else { none }
}

// Giving way to others

// If the plea is meant for this desk, it tries nothing again for a moment. Desks that are both
// starved are left to their dice, or each would wait for the other. Looks only heed their own plea,
// which lasts for one attempt, or they'd be starved for as long as any other request was.
pub fn Pacing.hear_plea(edit self, plea: Message) {
  if @operation.records() {
    if plea is :starved(stamp) and must_see(@operation, stamp.operation) and not @is_starved() {
      @ticks_to_give_way = giving_way_ticks
    }
  } else if plea is :hold_looks(_, ticks) {
    @ticks_to_give_way = max(@ticks_to_give_way, ticks)
  }
}

// Counts one tick, and returns whether the desk gives way for it.
pub fn Pacing.spend_tick(edit self) -> Bool {
  if @ticks_to_give_way == 0 { return false }
  @ticks_to_give_way -= 1
  true
}

// Other requests only give way once they've had a setback. Nothing overtakes a look, so it gives
// way before its first attempt, even if it's asked for after the plea was heard.
pub fn Pacing.is_holding_back(self) -> Bool { not @operation.records() and @ticks_to_give_way > 0 }
