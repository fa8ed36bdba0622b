// Proofs that an answer and a call can be undone without a trace.
part of week

// Whichever answer you give, and whatever call you then make, thinking again leaves the morning
// just as it was.
pub proof fn answers_can_be_undone(morning: Week, answer: Move) {
  require morning.hour is :morning(_) and (answer == :welcome or answer == :turn_away)
  claim after_move(after_move(morning, answer), :reconsider) == morning
  claim every call: Call {
    after_move(after_move(after_move(morning, answer), :ring(call)), :reconsider) == morning
  }
}

// Taking back a call leaves the night just as it was, so you may make another. And thinking again
// leads to the same morning as it would have without the call.
pub proof fn calls_can_be_undone(night: Week, call: Call) {
  spec called = after_move(night, :ring(call))

  require night.made_call is none

  claim after_move(called, :take_back_call) == night
  claim after_move(called, :reconsider) == after_move(night, :reconsider)
}
