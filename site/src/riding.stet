// A ride, on which each new generation is buried by habit, without asking the player.
import ./commissions { Commission }
import ./draft
import ./game
import ./standings

pub var is_on = false

// The commissions that a ride stopped for, in this generation.
pub var stopped_for: List<Commission> = []

pub fn start() { @is_on = true }

pub fn stop() { @is_on = false }

// A new generation's plan is habit's. If that would spoil a commission, it isn't buried, so the
// years run out and playback.stet ends the ride.
pub fn bury_next() {
  @stopped_for = standings.spoiled_by(draft.plan.to_bury(), game.dynasty)
  if @stopped_for.is_empty() { _ = game.bury() }
}

pub fn drop_notice() { @stopped_for = [] }
