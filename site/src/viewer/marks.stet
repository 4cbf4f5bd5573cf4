// Rings round the open card's patches and bushes. They have names, so they're markup that lies
// over the canvas.
import shading { Camera2d, Vec2 }
import ../rules/harvest { patch_number }
import ../world/bush { bush_radius }
import ../world/land
import ./bush_card { BushCard }
import ./card { Card }
import ./patch_card { PatchCard }

pub view Marks(card: Card, camera: Camera2d) {
  <div class="marks">
    match card {
      :patch(patch) => <PatchAndBushes card={patch} camera={camera}/>
      :bush(bush) => <BushAndPatches card={bush} camera={camera}/>
    }
  </div>
}

view PatchAndBushes(card: PatchCard, camera: Camera2d) {
  <Ring
    at={land.patch_center(card.patch)}
    radius={land.patch_radius + 0.6}
    camera={camera}
    class="patch"
  >
    "Patch {patch_number(card.patch)}"
  </Ring>
  for mark in card.marks {
    <Ring at={mark.at} radius={bush_radius} camera={camera} class={mark.species.name}>
      {mark.name}
    </Ring>
  }
}

// Patches don't touch, and each number is sized to stay inside its own, so none covers another.
view BushAndPatches(card: BushCard, camera: Camera2d) {
  if card.at is some(at) {
    <Ring at={at} radius={bush_radius} camera={camera} class={card.species.name}>{card.name}</Ring>
  }
  for patch in card.patches() {
    <Ring at={land.patch_center(patch)} radius={land.patch_radius} camera={camera} class="fed">
      "{patch_number(patch)}"
    </Ring>
  }
}

view Ring(at: Vec2, radius: F32, camera: Camera2d, children: view(), ...div) {
  percent = (at - camera.top_left) / camera.size * 100
  <div
    ...
    style.left="{percent.x}%"
    style.top="{percent.y}%"
    style.width="{radius * 200 / camera.size.x}%"
  >
    <span>children()</span>
  </div>
}
