// The reasons for which a cycle publishes nothing.
import ./gas { Component }
import ./instrument { Tick }
import ./integrator { Flaw }

pub type Condition = temperature | pressure

pub type Rejection =
  | never_steady(Condition)
  | disturbed(Condition)
  | valve_out_of_position
  | bad_signal(Flaw)
  | spike
  | cut_off
  | missing(Component)
  | unidentified(parts: Int)  // per million of the whole area
  | wrong_total(parts: Int)   // where a full loop has a million
  | off_certificate(Component)
  | valve_out_of_range(tick: Tick)
  | valve_mistimed(new_tick: Tick)
  | held_valve_mistimed(right_tick: Tick)
  | drifted
  | drifted_from_held_valve
