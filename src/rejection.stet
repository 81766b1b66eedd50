// The reasons for which a cycle publishes nothing.
import ./integrator { Flaw }

pub type Condition = temperature | pressure

pub type Rejection = never_steady(Condition) | disturbed(Condition) | bad_signal(Flaw)
