// Draws a print. It's given the bends and nothing else, so it can't know whose print it is.
import ./little_words { WordIndex }
import ./print { Agreement, Bends }
import ./ridges

// The picture's size, with the fingertip in the middle.
pub const width = 200.0
pub const height = 260.0

// The ink is the color of the text around it. `marked` is a word whose patch stands out, and `glow`
// says how each patch agrees with another print.
pub view Fingerprint(
  bends: Bends,
  label: Str,
  marked: WordIndex? = none,
  glow: List<Agreement> = [],
) {
  live patches = ridges.draw(bends)

  <svg
    class="fingerprint"
    viewBox="{-width / 2.0} {-height / 2.0} {width} {height}"
    role="img"
    aria-label={label}
  >
    for index, patch in @patches key index {
      <path d={patch.path} stroke-width={patch.width} class.marked={marked == index}/>
    }
    if not glow.is_empty() {
      <g class="glow">
        for index, agreement in glow key index {
          <path
            class={agreement.name}
            d={@patches[index].path}
            stroke-width={@patches[index].width}
          />
        }
      </g>
    }
  </svg>
}
