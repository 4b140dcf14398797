// What happens between the pot and the plate: each discard, and then the water.
import ../rules/figure { Figure }
import ../rules/ingredient { Portion }
import ../rules/micros { Micros, grams_text }
import ../rules/pot { Removal }
import ../rules/recipe { Recipe }
import ../rules/tally { dry_weight }
import ../words
import ./figures { FigureButton }
import ./finish { Finish }
import ./stream { PlatePicture, PotPicture, Stream, Stretch }

pub view Losses(recipe: Recipe) {
  peak = max(recipe.pot.weight_after(0), recipe.weight())

  <ol class="losses">
    <li>
      <Stream stretch={Stretch { before: 0, after: 0, peak }}><PotPicture/></Stream>
      <div class="about went-in">
        <b>"Into the pot"</b>
        <Figures portions={recipe.pot.went_in()} phrase="into the pot"/>
      </div>
    </li>
    for i, removal in recipe.pot.removals key removal.discard.id {
      stretch = Stretch {
        before: recipe.pot.weight_after(i),
        after: recipe.pot.weight_after(i + 1),
        peak,
      }
      <DiscardRow removal={removal} stretch={stretch}/>
    }
    <WaterRow recipe={recipe} peak={peak}/>
    <li>
      <Stream stretch={Stretch { before: recipe.weight(), after: recipe.weight(), peak }}>
        <PlatePicture/>
      </Stream>
      <Finish recipe={recipe}/>
    </li>
  </ol>
  if recipe.water_lost() > 0 and recipe.weight() < dry_weight(recipe) {
    <p class="alert warning too-light" role="status">
      "Check the finished weight. The dish's fat, carbohydrate and protein alone weigh {grams_text(dry_weight(recipe))}, and those don't cook off."
    </p>
  }
}

view DiscardRow(removal: Removal, stretch: Stretch) {
  line = removal.discard

  <li class="discard">
    <Stream stretch={stretch} tint={if line.kind == :fat { :fat } else { :scraps }}/>
    <div class="about">
      <b>{line.label}</b>
      <small>{words.sources_of(removal)}</small>
      <Figures portions={removal.from_sources()} phrase="in “{line.label}”"/>
    </div>
  </li>
}

view WaterRow(recipe: Recipe, peak: Micros) {
  lost = recipe.water_lost()

  <li>
    <Stream
      stretch={Stretch { before: recipe.uncooked_weight(), after: recipe.weight(), peak }}
      tint={:water}
    />
    <div class="about water-row">
      <b>
        if lost < 0 { "Water taken up" } else { "Water cooked off" }
      </b>
      if recipe.finished_weight is none {
        <small>"Weigh the finished dish to find out."</small>
      } else {
        <span>"{grams_text(lost.abs())}, and no calories"</span>
      }
    </div>
  </li>
}

view Figures(portions: [Portion], phrase: Str) {
  <div class="figures">
    <FigureButton figure={Figure.of(:weight, portions)} title="Weight {phrase}"/>
    <FigureButton figure={Figure.of(:nutrient(:energy), portions)} title="Calories {phrase}"/>
  </div>
}
