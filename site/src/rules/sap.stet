// Whether a leaf harms the fungus. It's sealed, so no other module can read it or even compare it,
// and package.stet lists the few that may call `is_harmful`. No ant's code is among them.

pub sealed Secret

pub type Sap = Secret<Bool>

pub fn new(is_harmful: Bool) -> Sap { Secret(is_harmful) }

pub fn is_harmful(sap: Sap) -> Bool { reveal sap }
