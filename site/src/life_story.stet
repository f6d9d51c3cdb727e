// The breeding rule as a picture: one pair at each age, with any young that it has then below it.
import ./breed { Breed }
import ./rabbit { Rabbits, growth }

// How far down each part goes. Two breeds each get half of the field, and a heading.
table Form | age: F64 | ears: F64 | arrow: F64 | shaft: F64 | young: F64 | idle: F64 | litter: F64
    | most_scale: F64 {
  whole | 222.0 | 248.0 | 336.0 | 22.0 | 414.0 | 350.0 | 444.0 | 1.9
  half  | 216.0 | 224.0 | 266.0 | 10.0 | 304.0 | 282.0 | 322.0 | 1.05
}

const heading_y = 196.0
const row_height = 150.0

pub view LifeStory(breed: Breed, row: Int, rows: Int, width: F64) {
  live form = if rows == 1 { Form.whole } else { Form.half }
  live ages = (breed.last_litter else breed.first_litter + 1) + 2
  live step = min(170.0, (width - 20.0) / F64(@ages))
  live scale = min(@form.most_scale, @step / 72.0)

  // Every picture has the same coat, since in the meadow a color means a family and not a breed.
  <g class="life family-0 {@form.name}" transform="translate(0 {F64(row) * row_height})">
    if rows > 1 { <text class="breed" y={heading_y}>{breed.title}</text> }
    for age in 0..@ages {
      stage = breed.stage_at(age)
      <g transform="translate({(F64(age) - F64(@ages - 1) / 2.0) * @step} 0)">
        <text class="age" y={@form.age}>{age_label(age, is_short: @step < 100.0)}</text>
        <g transform="translate(0 {@form.ears + 36.0 * @scale}) scale({@scale * growth(breed, age)})">
          <Rabbits breed={breed} age={age}/>
        </g>
        if stage == :breeding {
          <path class="arrow" d="M0 {@form.arrow}v{@form.shaft}m-7-7l7 7l7-7"/>
          <g transform="translate(0 {@form.young}) scale({@scale * growth(breed, 0)})">
            <Rabbits breed={breed} age={0}/>
          </g>
          <text class="stage" y={@form.litter}>
            if age == @ages - 1 { "and so on" } else { "+1 pair" }
          </text>
        } else {
          <text class="stage" y={@form.idle}>{stage.name}</text>
        }
      </g>
    }
  </g>
}

fn age_label(age: Int, is_short: Bool) -> Text {
  if is_short { return "{age} mo" }
  if age == 0 { "Newborn" } else { age.with_noun("month", "months") }
}
