// The nutrition panel.
import ../rules/food { Nutrient }
import ../rules/recipe { Recipe }
import ../rules/tally { Basis, tally }
import ../words
import ./figures { FigureButton }

pub view Panel(recipe: Recipe) {
  <div class="panel">
    <h3>"Nutrition"</h3>
    <p class="yield">{words.yield_of(recipe)}</p>
    <table>
      <thead>
        <tr>
          <td></td>
          for basis in Basis.all { <th scope="col">{basis.label}</th> }
        </tr>
      </thead>
      <tbody>
        for nutrient in Nutrient.all { <NutrientRow recipe={recipe} nutrient={nutrient}/> }
      </tbody>
    </table>
    for note in words.footnotes(recipe) { <p class="footnote">{note}</p> }
  </div>
}

view NutrientRow(recipe: Recipe, nutrient: Nutrient) {
  is_incomplete = tally(recipe, nutrient, :dish)?.is_incomplete() == true

  <tr
    data-nutrient={nutrient}
    class.part={nutrient.parent() is not none}
    class.incomplete={is_incomplete}
  >
    <th scope="row">
      {nutrient.label}
      if is_incomplete { <small>"incomplete"</small> }
    </th>
    for basis in Basis.all {
      is_in_doubt = basis == :per_100_g and recipe.is_weight_out_of_date()
      <td>
        if tally(recipe, nutrient, basis) is some(figure) {
          <FigureButton
            figure={figure}
            title="{nutrient.label} {basis.phrase}"
            footnote={if is_in_doubt { words.out_of_date_note } else { none }}
          />
        } else {
          "–"
        }
      </td>
    }
  </tr>
}
