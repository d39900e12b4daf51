// Chooses between the two steppers, whose reports differ only in how an energy is rounded.
import ./layout { Demand }
import ./model { Model }
import ./ranking { Quota }
import ./stepper { Report, Stepper }
import ./whole { WholeStepper }

pub type Engine = general(Stepper) | whole(WholeStepper)

pub spec fn Engine.is_ready(self) -> Bool {
  match self {
    :general(state) => state.is_ready()
    :whole(_) => true
  }
}

pub fn Engine.new(lattice: Model, memory_bytes: Int, keep: Quota?) -> Engine {
  claim if succeeds { result.is_ready() }

  plan = layout.plan(Demand.of_model(lattice, keep), memory_bytes)
  if whole.suits(lattice, plan) {
    :whole(WholeStepper(lattice, plan))
  } else {
    :general(Stepper(lattice, plan, memory_bytes))
  }
}

pub fn Engine.step(edit self) -> Report {
  proved require @is_ready()
  claim @is_ready()

  match edit self {
    :general(state) => state.step()
    :whole(state) => state.step()
  }
}
