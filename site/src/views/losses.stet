// What happens between the pot and the plate: each discard, and then the water.
import icons { Icon }
import ../discard_draft { AmountUnit, DiscardDraft }
import ../rules/discard { Kind }
import ../rules/figure { Figure }
import ../rules/ingredient { Portion }
import ../rules/micros { Micros, grams_text }
import ../rules/pot { Deduction }
import ../rules/recipe { Recipe }
import ../rules/tally { dry_weight, is_too_light }
import ../store
import ../words
import ./discard_form { DiscardForm }
import ./figures { FigureButton }
import ./finish { Finish, OutOfDateWarning }
import ./stream { PlatePicture, PotPicture, Stream, Stretch }

// The usual things to discard, each of which starts the dialog off in its own way.
table Preset | button: Str         | label: Str                | kind: Kind  | unit: AmountUnit {
  fat        | "Drain fat"         | "Fat drained"             | :fat        | :grams
  marinade   | "Pour off marinade" | "Marinade poured off"     | :everything | :percent
  liquid     | "Strain liquid"     | "Liquid drained"          | :everything | :percent
  scraps     | "Trim scraps"       | "Trimmed and thrown away" | :everything | :grams
}

pub view Losses(recipe: Recipe) {
  var draft: DiscardDraft? = none

  fn begin(preset: Preset) {
    @draft = DiscardDraft { id: none, label: preset.label, kind: preset.kind, unit: preset.unit }
  }

  peak = max(recipe.pot.weight_after(0), weight_to_draw(recipe))

  <ol class="losses">
    <li>
      <Stream stretch={Stretch.steady(0, peak)}><PotPicture/></Stream>
      <div class="about went-in">
        <b>"Into the pot"</b>
        <Figures
          portions={recipe.pot.went_in()}
          phrase="into the pot"
          waiting={recipe.pot.waiting()}
        />
      </div>
    </li>
    for i, deduction in recipe.pot.deductions key deduction.discard.id {
      stretch = Stretch {
        before: recipe.pot.weight_after(i),
        after: recipe.pot.weight_after(i + 1),
        peak,
      }
      <DiscardRow
        deduction={deduction}
        stretch={stretch}
        on.edit={@draft = DiscardDraft.of(deduction)}
      />
    }
    <li>
      <Stream stretch={Stretch.steady(recipe.uncooked_weight(), peak)}/>
      <Presets is_disabled={recipe.pot.left.is_empty()} on.pick={begin(value)}/>
    </li>
    <WaterRow recipe={recipe} peak={peak}/>
    <li>
      <Stream stretch={Stretch.steady(weight_to_draw(recipe), peak)}>
        <PlatePicture/>
      </Stream>
      <Finish recipe={recipe}/>
    </li>
  </ol>
  if recipe.is_weight_out_of_date() { <OutOfDateWarning recipe={recipe}/> }
  if is_too_light(recipe) {
    <p class="alert warning too-light" role="status">
      "Check the finished weight. The dish's fat, carbohydrate and protein alone weigh {grams_text(dry_weight(recipe))}, and those don't cook off."
    </p>
  }
  if @draft is some(start) {
    <DiscardForm recipe={recipe} start={start} on.close={@draft = none}/>
  }
}

// The stream has no branch for water while that's unknown.
fn weight_to_draw(recipe: Recipe) -> Micros {
  if recipe.water_lost() is none { recipe.uncooked_weight() } else { recipe.weight() }
}

view Presets(is_disabled: Bool, on.pick: Preset) {
  <div class="presets">
    for preset in Preset.all {
      <button class="small" disabled={is_disabled} on.click={on.pick(preset)}>
        <Icon name={icons.plus}/>{preset.button}
      </button>
    }
  </div>
}

view DiscardRow(deduction: Deduction, stretch: Stretch, on.edit) {
  discard = deduction.discard

  <li class="discard">
    <Stream stretch={stretch} tint={if discard.kind == :fat { :fat } else { :scraps }}/>
    <div class="about">
      <b>{discard.label}</b>
      <small>{words.sources_of(deduction)}</small>
      <Figures portions={deduction.from_sources()} phrase="in “{discard.label}”"/>
    </div>
    <div class="buttons">
      <button class="ghost icon small" aria-label="Change {discard.label}" on.click={on.edit()}>
        <Icon name={icons.pencil}/>
      </button>
      <button
        class="ghost icon small"
        aria-label="Remove {discard.label}"
        on.click={store.apply(:remove_discard(discard.id))}
      >
        <Icon name={icons.x}/>
      </button>
    </div>
  </li>
}

view WaterRow(recipe: Recipe, peak: Micros) {
  <li>
    <Stream
      stretch={Stretch { before: recipe.uncooked_weight(), after: weight_to_draw(recipe), peak }}
      tint={:water}
    />
    <div class="about water-row">
      <b>{words.water_label(recipe)}</b>
      match recipe.water_lost() {
        none => <small>"It can't be worked out while a line waits."</small>
        some(_) if recipe.weighing is none => <small>"Weigh the finished dish to find out."</small>
        some(lost) => {
          <small>"Worked out from the finished weight"</small>
          <span>"{grams_text(lost.abs())}, and no calories"</span>
        }
      }
    </div>
  </li>
}

view Figures(portions: [Portion], phrase: Str, waiting: [Text] = []) {
  <div class="figures">
    <FigureButton figure={Figure.of(:weight, portions)} title="Weight {phrase}"/>
    <FigureButton
      figure={Figure.of(:nutrient(:energy), portions, waiting: waiting)}
      title="Calories {phrase}"
    />
  </div>
}
