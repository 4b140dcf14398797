// The ingredient table, to search, sort and edit.
import fields
import icons { Icon }
import extra/data_table { Column, DataTable, FilterOption }
import ../food_draft { FoodDraft }
import ../rules/figure { Subject }
import ../rules/food { Food, Nutrient }
import ./food_form { edit_food }

// A data table sorts by its rows' fields, so this has one that's named for each nutrient.
data FoodRow {
  id: Int,
  name: Text,
  has_gaps: Bool,
  energy: Int?,
  fat: Int?,
  saturated_fat: Int?,
  carbohydrate: Int?,
  fiber: Int?,
  sugars: Int?,
  protein: Int?,
  sodium: Int?,
}

FoodRow is fields.Fields

fn FoodRow.of(food: Food) -> FoodRow {
  listed = food.per_100_g
  FoodRow {
    id: food.id,
    name: food.name,
    has_gaps: not food.missing().is_empty(),
    energy: listed.get(:energy),
    fat: listed.get(:fat),
    saturated_fat: listed.get(:saturated_fat),
    carbohydrate: listed.get(:carbohydrate),
    fiber: listed.get(:fiber),
    sugars: listed.get(:sugars),
    protein: listed.get(:protein),
    sodium: listed.get(:sodium),
  }
}

fn columns() -> List<Column> {
  var all: List<Column> = [data_table.column("name", "Ingredient", cell_class: "wrap")]
  for nutrient in Nutrient.all {
    all.push(data_table.column(nutrient.name, nutrient.label, searchable: false))
  }

  options = [
    FilterOption { value: "true", label: "Some missing" },
    FilterOption { value: "false", label: "Complete" },
  ]
  all.push(
    data_table.column(
      "has_gaps",
      "Missing figures",
      options: options[..],
      hidden: true,
      searchable: false,
    )
  )
  all
}

pub view FoodTable(foods: [Food]) {
  live by_id = Map.of(foods, it => (it.id, it))
  live table = data_table.table(
    foods.map(it => FoodRow.of(it)),
    row => "{row.id}",
    columns(),
    default_sort: "name",
  )

  <div class="food-table">
    <hgroup>
      <h2>"What's in 100 g"</h2>
      <p>
        "The samples are typical figures for food as it's bought, less any bone, shell or peel. Brands vary, so touch a row to put in your own."
      </p>
    </hgroup>
    <DataTable table={@table} label="Ingredient table" empty="The table is empty.">
      view cell(row, field) {
        if @by_id.get(row.id) is some(food) { <Cell food={food} field={field}/> }
      }
      view buttons() {
        <button class="primary" on.click={edit_food(FoodDraft.named(""))}>
          <Icon name={icons.plus}/>"New ingredient"
        </button>
      }
    </DataTable>
  </div>
}

view Cell(food: Food, field: Str) {
  if Nutrient.from_name(field) is some(nutrient) {
    if food.per_100_g.get(nutrient) is some(amount) {
      "{Subject.nutrient(nutrient).text_of(amount)}"
    } else {
      <span class="badge warning">"missing"</span>
    }
  } else if field == "name" {
    <button class="plain row-link" on.click={edit_food(FoodDraft.of(food))}>{food.name}</button>
  } else {
    if food.missing().is_empty() { "Complete" } else { "Some missing" }
  }
}
