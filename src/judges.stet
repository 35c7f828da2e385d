// The machines that a length or a member's value has to suit.
import ./constants { Flaw }
import ./machine { Machine }

pub type Judges {
  pub readonly machines: List<Machine>,
  pub readonly is_stale: Bool = false,  // A machine came too late to judge some constant.
  has_judged: Bool = false,
}

pub fn Judges.new(take machines: List<Machine>) -> Judges { Judges { machines } }

pub fn Judges.add_machine(edit self, take machine: Machine) {
  @machines.push(machine)
  @is_stale = @has_judged
}

// Does some arithmetic that the machines may rule out.
pub fn Judges.judge<T: Owned>(edit self, work: fn([Machine]) -> T fails Flaw) -> T {
  @has_judged = true
  work(@machines)
}
