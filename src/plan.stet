// All that the supervisor enters, and how it's read from their files.
import ./ledger { Picograms }
import ./line { Line }
import ./load { Load }
import ./read_line { read_line }
import ./recipe { Dip, Recipe, Seconds }
import ./schedule { Booking, Job, Move }
import ./statements { Kind, Names, Problem, Section, Source, Statement }
import ./units { Flow, Quantity }
import ./valves { Setting }

pub data Rack { name: Text, load: Size, recipe: Size, ready: Seconds }

pub data Plan {
  line: Line,
  loads: List<Load>,
  recipes: List<Recipe>,
  racks: List<Rack>,  // by when they're ready, and then as listed
  limit: Picograms,
  flows: List<Flow>,  // for the common valve
}

// Says that each rack is booked for its recipe, once it's ready, and clear of every other rack.
pub spec fn Plan.is_met_by(self, booked: [Booking]) -> Bool {
  booked.size == @racks.size
    and (every at, rack in @racks {
      rack.recipe < @recipes.size
        and booked[at].recipe == rack.recipe
        and booked[at].start >= rack.ready
    })
    and every at in 0..@racks.size {
      every earlier in 0..at {
        schedule.keep_apart(
          @recipes[booked[at].recipe],
          booked[at].start,
          @recipes[booked[earlier].recipe],
          booked[earlier].start,
        )
      }
    }
}

// Says that the racks are in order of ready time, with under 12 hours from each to the next.
pub spec fn Plan.has_no_long_gap(self) -> Bool {
  every at in 1..@racks.size { 0 <= @racks[at].ready - @racks[at - 1].ready < 12 * 3600 }
}

// Returns a booking for each rack. They're the same at every flow.
pub fn Plan.book(self) -> List<Booking> {
  claim @is_met_by(result)

  schedule.book(@recipes, @racks.map(rack => Job { recipe: rack.recipe, ready: rack.ready }))
}

pub fn Plan.dip(self, move: Move) -> Dip { @recipes[@racks[move.rack].recipe].dips[move.step] }

// Returns the flows to test for each valve.
pub fn Plan.choices(self) -> List<List<Flow>> {
  claim if @line.valves == [:common] { result == [@flows] }

  @line.valves.map(valve => match valve {
    :common => @flows
    :own(flows) => flows
  })
}

// Returns every setting to test, from the lowest total.
pub fn Plan.settings(self) -> List<Setting> {
  claim every setting: Setting { result.has(setting) == valves.is_among(setting, @choices()) }

  valves.combinations(@choices()).sorted_by(setting => (@line.total_flow(setting), setting))
}

// If `only_flow` is given, it takes the place of the plan's `flows` lines. `sets` are the values of
// the option --set.
pub fn read(sources: [Source], only_flow: Flow? = none, sets: [Text] = []) -> Plan {
  claim if succeeds { result.has_no_long_gap() }
  claim if succeeds and result.line.has_own_valves() {
    valves.setting_count(result.choices()) <= 10_000
  }

  all = statements.sections(sources)
  tank_sections = all.filter(section => section.kind is :bath | :rinse)
  line = read_line(tank_sections, read_sets(sets))
  tank_names = statements.names_of(tank_sections)

  load_names = statements.names_of(of_kind(all, :load))
  loads = of_kind(all, :load).map(section => read_load(section))
  recipe_names = statements.names_of(of_kind(all, :recipe))
  recipes = of_kind(all, :recipe).map(section => read_recipe(section, tank_names))

  rack_sections = of_kind(all, :rack)
  rack_names = statements.names_of(rack_sections)
  var racks = List<Rack>()
  for section in rack_sections {
    rack = read_rack(only_line(section), load_names, recipe_names)
    check_films(section.head, loads[rack.load], recipes[rack.recipe], line)
    racks.push(rack)
  }

  if racks.is_empty() {
    fail missing("racks", "rack F1 load forceps recipe passivate ready 08:00")
  }

  racks.sort_by(rack => rack.ready)
  for at in 1..racks.size {
    earlier = racks[at - 1]
    check_gap(rack_sections[rack_names[earlier.name]].head, earlier, racks[at])
  }

  limit = read_limit(all)
  flows = read_flows(all, line, only_flow)
  plan = Plan { line, loads, recipes, racks, limit, flows }
  check_setting_count(plan)
  plan
}

fn of_kind(all: [Section], kind: Kind) -> List<Section> { all.filter(each => each.kind == kind) }

fn missing(what: Str, example: Str) -> Problem {
  Problem { message: "the plan has no {what}: add a line such as `{example}`" }
}

// Returns the line of a section that can't have others below it.
fn only_line(section: Section) -> Statement {
  if section.details.first() is some(stray) { fail stray.expected(statements.any_kind) }
  section.head
}

// Reads values such as "final=3". A rinse's name may have an = in it, but a number can't.
fn read_sets(sets: [Text]) -> Map<Text, Flow> {
  var fixed = Map<Text, Flow>()
  for typed in sets {
    given = statements.without_unseen_marks(typed)
    (name, some(number)) = given.cut_last('=')
      else fail Problem { message: "--set {given}: expected a rinse, an = and a flow in L/min" }

    if fixed.has(name) {
      fail Problem { message: "--set {name}: that rinse is set twice" }
    }

    fixed[name] = Quantity.flow.read(number, "L/min") catch e {
      fail Problem { message: "--set {name}: {e.message}" }
    }
  }

  fixed
}

fn read_load(take section: Section) -> Load {
  name = section.head.word("a name")
  section.head.keyword("film")
  var load = Load.new(name, section.head.measurement(:volume))
  section.head.end()

  for edit words in section.details {
    words.keyword("film")
    film = words.measurement(:volume)
    words.keyword("after")
    after = words.measurement(:time)
    words.end()
    load.add_film(after, film) catch e { fail words.problem(e.message) }
  }

  load
}

fn read_recipe(take section: Section, tank_names: Names) -> Recipe {
  var recipe = Recipe.new(section.head.word("a name"))
  section.head.end()
  if section.details.is_empty() { fail section.head.problem("this recipe has no dips") }

  for edit words in section.details {
    words.keyword("dip")
    tank = words.known_name("tank", tank_names)
    soak = words.measurement(:time)
    if soak == 0 { fail words.problem("a dip has to last at least 1 s") }
    words.keyword("drain")
    drain = words.measurement(:time)
    words.end()
    recipe.add_dip(tank, soak, drain)
  }

  recipe
}

fn read_rack(take words: Statement, load_names: Names, recipe_names: Names) -> Rack {
  name = words.word("a name")
  words.keyword("load")
  load = words.known_name("load", load_names)
  words.keyword("recipe")
  recipe = words.known_name("recipe", recipe_names)
  words.keyword("ready")
  ready = words.clock()
  words.end()
  Rack { name, load, recipe, ready }
}

// A rack can't carry off more than a tank holds. That's most likely L typed for mL.
fn check_films(words: Statement, load: Load, recipe: Recipe, line: Line) {
  for dip in recipe.dips {
    tank = line.tanks[dip.tank]
    if load.film_after(dip.drain_time()) > tank.volume {
      fail words.problem("the film on {load.name} is more than all of {tank.name}")
    }
  }
}

// So long a gap is most likely midnight typed as 00:00, and its rinsing would let too low a flow
// pass. There's no telling which day was meant.
fn check_gap(words: Statement, earlier: Rack, later: Rack) {
  if later.ready - earlier.ready >= 12 * 3600 {
    fail words.problem(
      "no rack is ready between {earlier.name} and {later.name}, which are 12 hours or more apart: "
        + "write midnight as 24:00 and 1 a.m. as 25:00, or run separate days separately"
    )
  }
}

fn check_setting_count(plan: Plan) {
  if plan.line.has_own_valves() and valves.are_too_many(plan.choices()) {
    most = valves.max_settings.with_commas()
    fail Problem { message: "the valves have more than {most} settings: list fewer flows" }
  }
}

fn read_limit(all: [Section]) -> Picograms {
  given = of_kind(all, :limit)
  if given.get(1) is some(second) { fail second.head.problem("the plan already has a limit") }
  var words = only_line(given.first() else fail missing("residue limit", "limit 2 mg"))
  micrograms = words.measurement(:mass)
  words.end()
  i128(micrograms) * 1_000_000
}

fn read_flows(all: [Section], line: Line, only_flow: Flow?) -> List<Flow> {
  var listed = List<Int>()
  for section in of_kind(all, :flows) {
    var words = only_line(section)
    listed += words.measurements(:flow)
  }

  if not line.valves.has(:common) {
    if only_flow is none { return [] }
    fail Problem { message: "--flow would do nothing, since every inlet has its own valve" }
  }

  if only_flow is some(flow) { return [flow] }
  if listed.is_empty() { fail missing("flows to test", "flows 1 2 4 8 L/min") }
  valves.flows_to_test(listed)
}
