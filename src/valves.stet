// The valves on the fresh water inlets, and the ways that they can be set. `choices` always holds
// the flows to test for each valve.
import ./units { Flow }

pub type Valve =
  | common           // feeds every inlet that has no valve of its own, at the plan's flows
  | own(List<Flow>)  // feeds one inlet, at these flows

// One flow for each valve.
pub type Setting = List<Flow>

// Flows may be listed in any order, and a repeat counts once.
pub fn flows_to_test(listed: [Int]) -> List<Flow> {
  var flows = listed.map(flow => Flow(flow))
  flows.sort()
  flows.dedup()
  flows
}

// Says that a setting has every valve at one of its flows.
pub spec fn is_among(setting: [Flow], choices: [List<Flow>]) -> Bool {
  setting.size == choices.size and every valve, flows in choices { flows.has(setting[valve]) }
}

pub const max_settings = 10_000

pub spec fn setting_count(choices: [List<Flow>]) -> Int {
  last = choices.last() else return 1
  setting_count(choices[..choices.size - 1]) * last.size
}

// Stops counting at the limit, since a few dozen valves have more settings than an Int can hold.
pub fn are_too_many(choices: [List<Flow>]) -> Bool {
  require every flows in choices { flows.size > 0 }
  claim result == (setting_count(choices) > 10_000)

  var count = 1
  for flows in choices {
    count *= flows.size
    if count > max_settings { return true }
  }

  false
}

pub fn combinations(choices: [List<Flow>]) -> List<Setting> {
  claim every setting: Setting { result.has(setting) == is_among(setting, choices) }

  var settings: List<Setting> = [[]]
  for flows in choices { settings = with_another_valve(settings, flows) }

  settings
}

fn with_another_valve(settings: [Setting], flows: [Flow]) -> List<Setting> {
  claim every longer: Setting {
    result.has(longer)
      == (longer.size > 0
        and settings.has(longer[..longer.size - 1])
        and flows.has(longer[longer.size - 1]))
  }

  settings.flat_map(begun => flows.map(flow => begun + [flow]))
}

pub fn highest(choices: [List<Flow>]) -> Setting {
  claim is_among(result, choices)
  claim every valve, flows in choices {
    every flow in flows { flow <= result[valve] }
  }

  choices.map(flows => flows.max() else panic("a valve has a flow"))
}

// For each valve that isn't at its lowest, returns the setting with just that one a step lower.
pub fn steps_down(choices: [List<Flow>], setting: Setting) -> List<Setting> {
  var steps = List<Setting>()
  for valve, flows in choices {
    var lower = setting
    lower[valve] = flows.filter(flow => flow < setting[valve]).max() else continue
    steps.push(lower)
  }

  steps
}
