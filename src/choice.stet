// Decides which of the tracks that were tried wins, for a pass or for a stretch.
import ./route { Maneuver }
import ./track { Track }

// It never unwinds, and loses no second through its choice of route.
pub spec fn follows_whole_pass(option: Track) -> Bool {
  not option.unwinds and every miss in option.misses { miss.cause is :out_of_reach | :too_fast }
}

pub fn rules_out_unwinding(option: Track) -> Bool {
  claim result == follows_whole_pass(option)

  not option.unwinds and option.misses.all(miss => not miss.cause.is_routes_fault)
}

// In a tie, the lowest wins.
table maneuver_cost(maneuver: Maneuver?) -> Int {
  none                             => 0
  :tip_at_peak                     => 1
  :round_zenith or :unwind_at_peak => 2
  :tip_at_stop                     => 3
}

// Of two options that lose as many seconds, the one with the lower key wins.
fn tie_breaker(option: Track) -> (Bool, Int, Bool, Bool, Int) {
  is_tipped = option.posture is :tipped
  (option.unwinds, maneuver_cost(option.maneuver), is_tipped, option.meets_stop, option.lead_in)
}

// The index of the option that loses the fewest seconds, given what each would lose. But if any
// follows the whole pass, none that unwinds can win. The first wins a complete tie.
pub fn winner(options: [Track], losses: [Int]) -> Int {
  require options.size == losses.size
  claim 0 <= result < options.size and wins(options, losses, result)

  forbids_unwinding = options.any(rules_out_unwinding)
  keys = List.filled_by(options.size, at => {
    (forbids_unwinding and options[at].unwinds, losses[at], tie_breaker(options[at]))
  })

  keys.find_min_by(key => key) else panic("every pass has a route")
}

spec fn wins(options: [Track], losses: [Int], chosen: Int) -> Bool {
  is_followed = any option in options { follows_whole_pass(option) }
  0 <= chosen < options.size == losses.size
    and not (is_followed and options[chosen].unwinds)
    and every at, option in options {
      if not (is_followed and option.unwinds) {
        losses[chosen] < losses[at]
          or losses[chosen] == losses[at] and (option.unwinds or not options[chosen].unwinds)
      }
    }
}
