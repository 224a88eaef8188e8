// Small facts about the mask of busy lanes.
part of fit

// Whether the agent at this place in the queue is in a lane.
spec fn is_held(busy: u16, holders: [Int; lanes], at: Int) -> Bool {
  any lane in 0..lanes { has_bit(busy, lane) and holders[lane] == at }
}

proof fn changes_one_bit(mask: u16, lane: Int) {
  require 0 <= lane < lanes

  spec bit = u16(1) << lane
  claim (mask & bit != 0) == has_bit(mask, lane)
  claim every k in 0..lanes { has_bit(mask | bit, k) == (has_bit(mask, k) or k == lane) }
  claim every k in 0..lanes { has_bit(mask & ~bit, k) == (has_bit(mask, k) and k != lane) }
  claim every k in 0..lanes { k == lane or has_bit(mask ^ bit, k) == has_bit(mask, k) }
}
