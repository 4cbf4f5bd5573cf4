// What the page says about the viewer's tools and buttons.
import ../rules/harvest { patch_number }
import ../world/landscaping { Obstacle }
import ./session { Ending, Intent, Loss, Tool }

pub table refusal(obstacle: Obstacle) -> Str {
  :edge  => "That's too near the edge of the clearing."
  :nest  => "That's too near the nest."
  :heap  => "That's too near the refuse heap."
  :bush  => "There's a bush in the way."
  :stone => "There's a stone in the way."
}

pub fn hint(tool: Tool, intent: Intent, is_mystery: Bool) -> Text {
  match intent {
    :plant(species, _) => "Plant {species.name} here."
    :spoil(_) => "Spoil this bush. The ants won't be able to tell."
    :cure(_) => "Cure this bush. The ants won't be able to tell."
    :uproot(_) => "Pull up this bush."
    :add_stone(_) => "Put a stone here."
    :remove_stone(_) => "Lift this stone."
    :follow(_) => "Follow this ant."
    :inspect_patch(patch) => "Inspect patch {patch_number(patch)}."
    :inspect_bush(_, name) => "Inspect {name.text()}."
    :accuse(_) => "Accuse this bush."
    :blocked(_) | :nothing if is_mystery and tool is :plant(_) | :spoil =>
      "One bush is secretly harmful. Watch the ants, and tap it when you know."
    :nothing if is_mystery and tool == :clear =>
      "Tap a stone to lift it. The suspects have to stay."
    :blocked(_) | :nothing => instructions(tool)
  }
}

table instructions(tool: Tool) -> Str {
  :plant(_) => "Tap open ground to plant a bush, or tap a bush to spoil it."
  :spoil    => "Tap a bush to make it harm the fungus, and again to cure it."
  :stone    => "Put stones across a trail, and the river has to find another way."
  :clear    => "Tap a bush or a stone to take it away."
  :follow   => "Tap an ant to follow her, and see what she has heard."
  :inspect  => "Tap a patch for what's in it, or a bush for what it feeds."
}

// The question, and the button that agrees to it.
pub table question(ending: Ending) -> (Str, Str) {
  :start_over    => ("Start over?", "Yes, start over")
  :start_mystery => ("Start a mystery?", "Yes, start one")
  :give_up       => ("Give up?", "Yes, give up")
}

pub table warning(loss: Loss) -> Str {
  :garden             => "You'll lose this garden, and your changes to its bushes and stones."
  :mystery            => "You'll lose this mystery, and never learn which bush is harmful."
  :garden_and_mystery => "You'll lose this mystery, and your changes to its bushes and stones."
  :secret             => "The spots will show, so you'll lose the chance to solve this mystery."
}
