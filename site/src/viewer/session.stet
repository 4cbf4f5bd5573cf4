// One colony as the viewer deals with it: what a tap or a button would do, and doing it.
import shading { Vec2 }
import ../rules/clock { ticks_per_second }
import ../rules/harvest { AntId, PatchId }
import ../rules/register { Name }
import ../rules/sap
import ../rules/species { Species }
import ../rules/origin { BushId }
import ../world/habitat { keeps_saps }
import ../world/landscaping {
  Obstacle, bush_at, obstacle_to_bush, obstacle_to_stone, patch_at, stone_at,
}
import ../world/world { World, seconds_until_rose_turns }
import ./chronicle { Chronicle }
import ./mystery { Mystery }
import ./rivers { Rivers }

pub type Tool = plant(Species) | spoil | stone | clear | follow | inspect

// What a tap would do. The page describes it before the tap, and the canvas marks where.
pub type Intent =
  | plant(Species, Vec2)
  | spoil(BushId)
  | cure(BushId)
  | uproot(BushId)
  | add_stone(Vec2)
  | remove_stone(Int)
  | follow(AntId)
  | inspect_patch(PatchId)
  | inspect_bush(BushId, Name)
  | accuse(BushId)
  | blocked(Obstacle)
  | nothing

// `is_changed` is true once the viewer has changed a bush or a stone in this garden.
pub type Session {
  pub readonly world: World,
  pub readonly rivers: Rivers,
  pub readonly chronicle: Chronicle,
  pub readonly mystery: Mystery? = none,
  is_changed: Bool = false,
}
  // A change is remembered for as long as its garden lasts, and only an accusation or a button
  // ends a mystery.
  claim every method except [end] { @is_changed or not old @is_changed }
  claim every method except [end, give_up, tap, accuse] { @mystery == old @mystery }
  // Only a tap or a new garden makes a bush harmful or wholesome.
  claim every method except [end, tap, set_harmful] {
    keeps_saps(old @world.habitat, @world.habitat, none)
  }

pub fn Session.new(take world: World) -> Session {
  Session { rivers: Rivers(world), chronicle: Chronicle(), world }
}

pub fn Session.opening() -> Session {
  var session = Session(World.opening())
  session.chronicle.write(
    seconds_until_rose_turns * ticks_per_second,
    :rose,
    "The rose bush has turned harmful.",
    aside: "No ant knows.",
  )
  session
}

pub fn Session.mysterious(seed: u32) -> Session {
  (world, puzzle) = mystery.set_up(seed)
  var session = Session { ..Session(world), mystery: puzzle }
  session.chronicle.write(
    session.world.habitat.now,
    none,
    "One bush is harmful. See which rivers feed the failing patches, then accuse it with the skull tool.",
  )
  session
}

pub fn Session.step(edit self) {
  @world.step()
  @rivers.observe(@world)
  @chronicle.observe(@world)
}

pub fn Session.intent(self, tool: Tool, at: Vec2) -> Intent {
  habitat = @world.habitat
  (bush, stone) = (bush_at(habitat, at), stone_at(habitat, at))
  match tool {
    :plant(_) | :spoil if bush is some(id) and @mystery is not none => :accuse(id)
    :plant(_) | :spoil if bush is some(id) => if @is_harmful(id) { :cure(id) } else { :spoil(id) }
    :plant(species) => unless(obstacle_to_bush(habitat, at), :plant(species, at))
    :stone => unless(obstacle_to_stone(habitat, at), :add_stone(at))
    :clear if stone is some(index) => :remove_stone(index)
    :clear if bush is some(id) and @mystery is none => :uproot(id)
    :follow if @ant_near(at) is some(id) => :follow(id)
    :inspect if patch_at(at) is some(patch) => :inspect_patch(patch)
    :inspect if bush is some(id) => :inspect_bush(id, habitat.register.name_of(id))
    else => :nothing
  }
}

fn unless(obstacle: Obstacle?, intent: Intent) -> Intent {
  if obstacle is some(in_the_way) { :blocked(in_the_way) } else { intent }
}

fn Session.ant_near(self, at: Vec2) -> AntId? {
  nearest = try @world.ants.min_by(ant => (ant.at - at).length_squared())
  if (nearest.at - at).length() < 8 { nearest.id } else { none }
}

fn Session.is_harmful(self, id: BushId) -> Bool {
  @world.habitat.bushes.get(id) is some(bush) and sap.is_harmful(bush.sap)
}

fn Session.set_harmful(edit self, id: BushId, is_harmful: Bool) {
  species = @world.habitat.bushes.get(id)?.species else return
  @world.set_harmful(id, is_harmful)
  deed = if is_harmful { "spoiled" } else { "cured" }
  @chronicle.write(@world.habitat.now, species, "You {deed} one {species.name} bush.")
}

fn Session.accuse(edit self, id: BushId) {
  species = @world.habitat.bushes.get(id)?.species else return
  edit puzzle = @mystery else return
  if id == puzzle.culprit {
    guesses = (puzzle.wrong_guesses + 1).with_noun("guess", "guesses")
    @chronicle.write(@world.habitat.now, species, "You found the harmful bush in {guesses}.")
    @mystery = none
  } else {
    puzzle.wrong_guesses += 1
    @chronicle.write(@world.habitat.now, species, "You accused an innocent {species.name} bush.")
  }
}

// Returns what the tap did.
pub fn Session.tap(edit self, tool: Tool, at: Vec2) -> ignorable Intent {
  // A tap that doesn't count as a change leaves the world just as it was.
  claim if result is :accuse(_)
      | :follow(_)
      | :inspect_patch(_)
      | :inspect_bush(_, _)
      | :blocked(_)
      | :nothing {
    identical(@world, old @world) and @is_changed == old @is_changed
  } else {
    @is_changed
  }

  claim result is :accuse(_) or @mystery == old @mystery
  claim if tool == :inspect { result is :inspect_patch(_) | :inspect_bush(_, _) | :nothing }

  // It spoils or cures no bush but the one that it says.
  claim match result {
    :spoil(id) | :cure(id) | :uproot(id) => keeps_saps(old @world.habitat, @world.habitat, id)
    :plant(_, _) => keeps_saps(
      old @world.habitat,
      @world.habitat,
      BushId(old @world.habitat.register.colors.size),
    )
    else => keeps_saps(old @world.habitat, @world.habitat, none)
  }

  intent = @intent(tool, at)
  match intent {
    :plant(species, place) => _ = @world.plant(species, place)
    :spoil(id) => @set_harmful(id, true)
    :cure(id) => @set_harmful(id, false)
    :uproot(id) => @world.uproot(id)
    :add_stone(place) => @world.add_stone(place)
    :remove_stone(index) => @world.remove_stone(index)
    :accuse(id) => {
      @accuse(id)
      return intent
    }
    :follow(_) | :inspect_patch(_) | :inspect_bush(_, _) | :blocked(_) | :nothing => return intent
  }

  // Whatever didn't return above has changed a bush or a stone.
  @is_changed = true
  intent
}

// ## Ending a garden or a mystery

pub type Ending = start_over | start_mystery | give_up

// What the viewer has to agree to lose. Giving up keeps the garden, and only gives away the secret.
pub type Loss = garden | mystery | garden_and_mystery | secret

fn Session.loss(self, ending: Ending) -> Loss? {
  if @mystery is none {
    return if @is_changed and ending != :give_up { :garden } else { none }
  }

  if ending == :give_up { :secret } else if @is_changed { :garden_and_mystery } else { :mystery }
}

fn Session.give_up(edit self) {
  puzzle = @mystery.take() else return
  name = @world.habitat.register.name_of(puzzle.culprit)
  @chronicle.write(
    @world.habitat.now,
    name.species,
    "You gave up. The harmful bush was {name.text()}.",
  )
}

// If there's a loss that the viewer hasn't agreed to, it only returns that. `seed` chooses the next
// mystery.
pub fn Session.end(edit self, ending: Ending, is_agreed: Bool, seed: u32) -> Loss? {
  // No button loses a changed garden, or ends a mystery, until the viewer has agreed to it.
  claim if not is_agreed and (old @is_changed or old @mystery is not none) {
    identical(self, old self)
  }

  // Otherwise it acts at once. A new garden begins unchanged, and giving up keeps the old one.
  claim if is_agreed or (not old @is_changed and old @mystery is none) {
    result is none and (@mystery is not none) == (ending == :start_mystery)
  }

  claim if ending == :give_up {
    identical(@world, old @world) and @is_changed == old @is_changed
  } else {
    not (result is none and @is_changed)
  }

  if not is_agreed and @loss(ending) is some(loss) { return loss }
  match ending {
    :start_over => self = Session.opening()
    :start_mystery => self = Session.mysterious(seed)
    :give_up => @give_up()
  }

  none
}
