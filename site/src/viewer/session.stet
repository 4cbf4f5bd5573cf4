// One colony as the viewer deals with it: what a tap would do, and doing it.
import shading { Vec2 }
import ../rules/harvest { AntId }
import ../rules/sap
import ../rules/species { Species }
import ../world/bush { BushId }
import ../world/landscaping { Obstacle, bush_at, obstacle_to_bush, obstacle_to_stone, stone_at }
import ../world/world { World }
import ./chronicle { Chronicle }
import ./mystery { Mystery }
import ./rivers { Rivers }

pub type Tool = plant(Species) | spoil | stone | clear | follow

// What a tap would do. The page describes it before the tap, and the canvas marks where.
pub type Intent =
  | plant(Species, Vec2)
  | spoil(BushId)
  | cure(BushId)
  | uproot(BushId)
  | add_stone(Vec2)
  | remove_stone(Int)
  | follow(AntId)
  | accuse(BushId)
  | blocked(Obstacle)
  | nothing

pub type Session {
  pub readonly world: World,
  pub readonly rivers: Rivers,
  pub readonly chronicle: Chronicle = Chronicle(),
  pub readonly mystery: Mystery? = none,
}

pub fn Session.new(take world: World) -> Session { Session { rivers: Rivers(world), world } }

pub fn Session.opening() -> Session {
  var session = Session(World.opening())
  session.chronicle.write(
    session.world.habitat.now,
    :rose,
    "The rose bush has turned harmful.",
    aside: "No ant knows.",
  )
  session
}

pub fn Session.mysterious(seed: u32) -> Session {
  (world, puzzle) = mystery.set_up(seed)
  Session { ..Session(world), mystery: puzzle }
}

pub fn Session.step(edit self) {
  @world.step()
  @rivers.observe(@world)
  @chronicle.observe(@world)
}

pub fn Session.intent(self, tool: Tool, at: Vec2) -> Intent {
  habitat = @world.habitat
  (bush, stone) = (bush_at(habitat, at), stone_at(habitat, at))
  match tool {
    :plant(_) | :spoil if bush is some(id) and @mystery is not none => :accuse(id)
    :plant(_) | :spoil if bush is some(id) => if @is_harmful(id) { :cure(id) } else { :spoil(id) }
    :plant(species) => unless(obstacle_to_bush(habitat, at), :plant(species, at))
    :stone => unless(obstacle_to_stone(habitat, at), :add_stone(at))
    :clear if stone is some(index) => :remove_stone(index)
    :clear if bush is some(id) and @mystery is none => :uproot(id)
    :follow if @ant_near(at) is some(id) => :follow(id)
    else => :nothing
  }
}

fn unless(obstacle: Obstacle?, intent: Intent) -> Intent {
  if obstacle is some(in_the_way) { :blocked(in_the_way) } else { intent }
}

fn Session.ant_near(self, at: Vec2) -> AntId? {
  nearest = try @world.ants.min_by(ant => (ant.at - at).length_squared())
  if (nearest.at - at).length() < 8 { nearest.id } else { none }
}

fn Session.is_harmful(self, id: BushId) -> Bool {
  @world.habitat.bushes.get(id) is some(bush) and sap.is_harmful(bush.sap)
}

fn Session.set_harmful(edit self, id: BushId, is_harmful: Bool) {
  species = @world.habitat.bushes.get(id)?.species else return
  @world.set_harmful(id, is_harmful)
  deed = if is_harmful { "spoiled" } else { "cured" }
  @chronicle.write(@world.habitat.now, species, "You {deed} one {species.name} bush.")
}

fn Session.accuse(edit self, id: BushId) {
  species = @world.habitat.bushes.get(id)?.species else return
  edit puzzle = @mystery else return
  if id == puzzle.culprit {
    guesses = (puzzle.wrong_guesses + 1).with_noun("guess", "guesses")
    @chronicle.write(@world.habitat.now, species, "You found the harmful bush in {guesses}.")
    @mystery = none
  } else {
    puzzle.wrong_guesses += 1
    @chronicle.write(@world.habitat.now, species, "You accused an innocent {species.name} bush.")
  }
}

pub fn Session.give_up(edit self) { @mystery = none }

// Returns what the tap did.
pub fn Session.tap(edit self, tool: Tool, at: Vec2) -> ignorable Intent {
  intent = @intent(tool, at)
  match intent {
    :plant(species, place) => _ = @world.plant(species, place)
    :spoil(id) => @set_harmful(id, true)
    :cure(id) => @set_harmful(id, false)
    :uproot(id) => @world.uproot(id)
    :add_stone(place) => @world.add_stone(place)
    :remove_stone(index) => @world.remove_stone(index)
    :accuse(id) => @accuse(id)
    :follow(_) | :blocked(_) | :nothing => {}
  }

  intent
}
