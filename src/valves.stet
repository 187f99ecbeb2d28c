// The valves on the fresh water inlets, and the ways that they can be set. `choices` always holds
// the flows to test for each valve.
import ./units { Flow }

// One flow for each valve.
pub type Setting = List<Flow>

// Says that a setting has every valve at one of its flows.
pub spec fn is_among(setting: [Flow], choices: [List<Flow>]) -> Bool {
  setting.size == choices.size and every valve, flows in choices { flows.has(setting[valve]) }
}

pub fn combinations(choices: [List<Flow>]) -> List<Setting> {
  claim every setting: Setting { result.has(setting) == is_among(setting, choices) }

  var settings: List<Setting> = [[]]
  for flows in choices {
    settings = settings.flat_map(begun => flows.map(flow => begun + [flow]))
  }

  settings
}

pub fn highest(choices: [List<Flow>]) -> Setting {
  choices.map(flows => flows.max() else panic("a valve has a flow"))
}
