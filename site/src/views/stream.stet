// The drawing of a dish's weight, as a stream from the pot to the plate. Each row of the list
// beside it has one stretch, so that the drawing fits however many rows there are.
import ../rules/micros { Micros }

// A stretch is 100 units wide, and these say where the stream runs at its fullest.
const left_bank = 10.0
const full_width = 62.0

pub type Tint = fat | scraps | water

// The weights at the top and the bottom of a stretch, and the most that the dish ever weighs.
pub data Stretch { before: Micros, after: Micros, peak: Micros }

pub fn Stretch.steady(weight: Micros, peak: Micros) -> Stretch {
  Stretch { before: weight, after: weight, peak }
}

fn Stretch.width_of(self, weight: Micros) -> F64 {
  if @peak == 0 {
    0.0
  } else {
    (10.0 * full_width * F64(weight) / F64(@peak)).round() / 10.0
  }
}

// Whatever is lost branches off to the side, and whatever is gained flows in from there.
pub view Stream(stretch: Stretch, tint: Tint = :scraps, children: view()) {
  trunk = stretch.width_of(min(stretch.before, stretch.after))
  branch = stretch.width_of((stretch.before - stretch.after).abs())
  is_gain = stretch.after > stretch.before

  <div class="stream" aria-hidden="true">
    <svg class="stretch" viewBox="0 0 100 100" preserveAspectRatio="none">
      if branch > 0.0 {
        <path
          class="branch {tint.name}"
          class.gain={is_gain}
          d={branch_path(trunk, branch, is_gain)}
        />
      }
      <rect class="trunk" x="{left_bank}" width="{trunk}" height="100"/>
      if trunk > 0.0 { <path class="ripples" d={ripples_path(trunk)}/> }
    </svg>
    children()
  </div>
}

fn ripples_path(trunk: F64) -> Text {
  "M{left_bank + trunk * 0.2} 8v34M{left_bank + trunk * 0.48} 52v38M{left_bank + trunk * 0.77} 24v24"
}

// The end is an arrow's head for a loss, and its tail for a gain.
fn branch_path(trunk: F64, width: F64, is_gain: Bool) -> Text {
  (inner, outer) = (left_bank + trunk, left_bank + trunk + width)
  (top, bottom) = (50.0 - width * 0.65, 50.0 + width * 0.65)
  (corners, middle) = if is_gain { (98, 90) } else { (92, 99) }
  "M{inner} 0Q{inner} {bottom} {corners} {bottom}L{middle} 50L{corners} {top}Q{outer} {top} {outer} 0Z"
}

pub view PotPicture() {
  <svg class="pot" viewBox="0 0 100 62">
    <path class="steam" d="M29 2c-4 4 4 6 0 11M53 2c-4 4 4 6 0 11"/>
    <path d="M37 14h8v5h-8zM7 25q34-14 68 0z"/>
    <path d="M6 27h70v31a4 4 0 0 1-4 4h-62a4 4 0 0 1-4-4z"/>
    <rect y="32" width="82" height="4" rx="2"/>
  </svg>
}

pub view PlatePicture() {
  <svg class="plate" viewBox="0 0 100 15">
    <path d="M0 0h82q-4 11-22 12v3h-38v-3q-18-1-22-12z"/>
  </svg>
}
