// One set of rules, tried against one autumn's sky.
import ./antlers { Branch }
import ./autumns { Autumn }
import ./collapse { Stage, settle }
import ./growth { Growth, grow }
import ./loads
import ./rules { Rule }

pub type Trial {
  pub readonly autumn: Autumn,
  pub readonly growth: Growth,
  pub readonly stages: List<Stage>,
}
  claim @stages.size >= 1
  claim @growth.antlers.ration == @autumn.ration

pub fn Trial.new(autumn: Autumn, rules: [Rule]) -> Trial {
  growth = grow(rules, autumn.stars, autumn.ration)
  stages = settle(growth.antlers, autumn.stars)
  Trial { autumn, growth, stages }
}

pub fn Trial.branches(self) -> [Branch] { @growth.antlers.branches }
pub fn Trial.bone_used(self) -> Int { @growth.antlers.bone_used() }
pub fn Trial.last_stage(self) -> read Stage { @stages[@stages.size - 1] }
pub fn Trial.crack_count(self) -> Int { @stages.size - 1 }
pub fn Trial.is_held(self) -> Bool { @last_stage().held_count() == @autumn.stars.size }

pub fn Trial.strain(self, stage: Int, branch: Int) -> Int {
  loads.strain(@branches()[branch], @stages[stage].loads[branch])
}

// The branch that breaks at the end of a stage, which mustn't be the last.
pub fn Trial.crack(self, stage: Int) -> Int {
  @stages[stage].crack else panic("nothing breaks in the last stage")
}
