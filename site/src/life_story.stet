// The breeding rule as a picture: one pair at each age, with any young that it has then below it.
import ./breed { Breed }
import ./rabbit { Rabbits, growth }

pub view LifeStory(breed: Breed, width: F64) {
  live ages = (breed.last_litter else breed.first_litter + 1) + 2
  live step = min(170.0, (width - 20.0) / F64(@ages))
  live scale = min(1.9, @step / 72.0)

  <g class="life family-0">
    for age in 0..@ages {
      stage = breed.stage_at(age)
      <g transform="translate({(F64(age) - F64(@ages - 1) / 2.0) * @step} 0)">
        <text class="age" y="222">{age_label(age, is_short: @step < 100.0)}</text>
        <g transform="translate(0 {248.0 + 36.0 * @scale}) scale({@scale * growth(breed, age)})">
          <Rabbits breed={breed} age={age}/>
        </g>
        if stage == :breeding {
          <path class="arrow" d="M0 336v22m-7-7l7 7l7-7"/>
          <use href="#pair" transform="translate(0 414) scale({@scale * growth(breed, 0)})"/>
          <text class="stage" y="444">
            if age == @ages - 1 { "and so on" } else { "+1 pair" }
          </text>
        } else {
          <text class="stage" y="350">{stage.name}</text>
        }
      </g>
    }
  </g>
}

fn age_label(age: Int, is_short: Bool) -> Text {
  if is_short { return "{age} mo" }
  if age == 0 { "Newborn" } else { age.with_noun("month", "months") }
}
