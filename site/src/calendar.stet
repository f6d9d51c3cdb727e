// The calendar, with what a press is worth in each month. Before the start, it takes pencil marks.
import ./clock
import ./fairs { blots }
import ./game
import ./initial { Initial }
import ./pencil
import ./plan { Quota, presses }
import ./press { PressButton }
import ./words

live blotted = if game.fair is some(fair) { blots(fair) } else { [] }

pub view Calendar() {
  live months = game.order.months()

  // On a phone, a long calendar folds into two rows. So does any whose leaves have two worths.
  live across = if @months <= 9 and not game.order.is_double() {
    @months
  } else {
    @months.ceil_div(2)
  }

  <section class="calendar" class.double={game.order.is_double()} aria-label="Calendar">
    <p class="caption"><Caption/></p>
    <ol style.--across={@across}>
      for month in 0..@months {
        <li>
          if words.year(month, @months) is some(year)
              and (month == 0 or words.year(month - 1, @months) != year) {
            <span class="year" aria-hidden="true">"Year {year}"</span>
          }
          <Month month={month}/>
        </li>
      }
    </ol>
  </section>
}

view Caption() {
  if game.phase != :planning or presses(pencil.marks) == 0 {
    "Each month shows how many pairs one press will become by the fair."
    if game.phase == :planning {
      if game.order.is_double() {
        " Pick one to pencil it in."
      } else {
        " Pick months to pencil in a plan."
      }
    }
  } else if game.order.is_double() {
    for quota in game.order.quotas {
      <span class="breed-sum">"{quota.breed.plural}: " <b>{pencil_sum(quota)}</b></span>
    }
  } else {
    "Penciled in: "
    <b id="pencil-sum">{pencil_sum(game.order.quotas[0])}</b>
    ". Start, and press in those months."
  }
}

// A blot comes off once its month has been pressed, or has gone.
fn is_hidden(month: Int) -> Bool {
  @blotted.has(month) and not is_past(month) and game.warren.pressed[month] is none
}

fn is_past(month: Int) -> Bool { game.phase == :parade or month < game.warren.month }

fn shown_worth(month: Int, quota: Quota) -> Text {
  if is_hidden(month) { "?" } else { quota.worths[month].with_commas() }
}

// Neither the total nor its distance from the order may give away what's under a blot.
fn pencil_sum(quota: Quota) -> Text {
  months = List
    .filled_by(game.order.months(), month => month)
    .filter(month => pencil.marks[month] == quota.breed)
  terms = months.map(month => shown_worth(month, quota)).join(" + ")
  if months.any(month => is_hidden(month)) {
    return if months.size == 1 { terms } else { "{terms} = ?" }
  }

  total = quota.total(pencil.marks)
  sum = if months.size > 1 { "{terms} = {total.with_commas()}" } else { total.with_commas() }
  "{sum}, {words.distance(total - quota.wanted)}"
}

fn is_now(month: Int) -> Bool { game.phase == :running and month == game.warren.month }

fn name_of(month: Int) -> Text { words.month_name(month, game.order.months()) }

// With one breed, the whole leaf is its button. With two, each has a button on the leaf.
view Month(month: Int) {
  live past: Literal = if is_past(month) { "past" } else { "" }
  live pressed: Literal = if game.warren.pressed[month] is not none { "pressed" } else { "" }
  live classes: HtmlName = "month family-{game.family_number(month)} {@past} {@pressed}"
  live current: Literal? = if is_now(month) { "date" } else { none }

  if game.order.quotas is [only] {
    <WorthButton month={month} quota={only} class="plain {@classes}" aria-current={@current}>
      <Face month={month}><Worth month={month} quota={only}/></Face>
    </WorthButton>
  } else {
    <div class={@classes} aria-current={@current}>
      <Face month={month} aria-hidden="true">
        for quota in game.order.quotas { <Half month={month} quota={quota}/> }
      </Face>
    </div>
  }
}

// What's on a leaf: its name, its worths, and the time that it has left.
view Face(month: Int, children: view(), ...span) {
  <span ... class="name">{name_of(month).first_bytes(3)}</span>
  children()
  if is_now(month) { <Sand/> }
}

view Half(month: Int, quota: Quota) {
  <WorthButton
    month={month}
    quota={quota}
    class="plain half"
    class.passed-over={game.warren.pressed[month] is some(breed) and breed != quota.breed}
  >
    <Initial breed={quota.breed}/>
    <Worth month={month} quota={quota}/>
  </WorthButton>
}

view Worth(month: Int, quota: Quota) {
  <span class="worth" class.blot={is_hidden(month)}>{shown_worth(month, quota)}</span>
}

// It pencils a breed in before the start, and releases it when its month has come.
view WorthButton(month: Int, quota: Quota, children: view(), ...button) {
  live whose = if game.order.is_double() { ", {quota.breed.title}" } else { "" }
  live state = if game.warren.pressed[month] == quota.breed { ", released" } else { "" }

  <PressButton
    ...
    aria-label="Month {month + 1}, {name_of(month)}{@whose}, worth {shown_worth(month, quota)}{@state}"
    aria-pressed={pencil.marks[month] == quota.breed}
    disabled={not (game.phase == :planning or is_now(month))}
    breed={quota.breed}
    is_in_play={is_now(month)}
    on.choose={pencil.toggle(month, quota.breed)}
  >
    children()
  </PressButton>
}

// This is a view of its own, since it's the only thing that changes in every frame.
view Sand() {
  <span class="sand" style.width="{(1.0 - clock.month_gone) * 100.0}%"></span>
}
