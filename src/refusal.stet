// Why the cell can refuse a command. A refused command changes nothing.
import ./layout { Side }

pub type Refusal =
  | arm_taken(Side)
  | has_arm(Side)  // The caller already commands this arm.
