// Rings round the open card's patch and its bushes. They have names, so they're markup that lies
// over the canvas.
import shading { Camera2d, Vec2 }
import ../world/bush { bush_radius }
import ../world/land
import ./card { PatchCard }

pub view Marks(card: PatchCard, camera: Camera2d) {
  <div class="marks">
    <Ring
      at={land.patch_center(card.patch)}
      radius={land.patch_radius + 0.6}
      camera={camera}
      class="patch"
    >
      "Patch {card.patch + 1}"
    </Ring>
    for mark in card.marks {
      <Ring at={mark.at} radius={bush_radius} camera={camera} class={mark.species.name}>
        {mark.name}
      </Ring>
    }
  </div>
}

view Ring(at: Vec2, radius: F32, camera: Camera2d, children: view(), ...div) {
  percent = (at - camera.top_left) / camera.size * 100
  <div
    ...
    style.left="{percent.x}%"
    style.top="{percent.y}%"
    style.width="{radius * 200 / camera.size.x}%"
  >
    <span>children()</span>
  </div>
}
