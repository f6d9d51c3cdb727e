// The calendar, with what a press is worth in each month. Before the start, it takes pencil marks.
import ./fairs { blots }
import ./game
import ./plan { Quota, presses }
import ./press { PressButton }
import ./words

live blotted = if game.fair is some(fair) { blots(fair) } else { [] }

pub view Calendar() {
  live months = game.order.months()

  // On a phone, a long calendar folds into two rows.
  live across = if @months <= 9 { @months } else { @months.ceil_div(2) }

  <section class="calendar" aria-label="Calendar">
    <p class="caption">
      if game.phase == :planning and presses(game.penciled) > 0 {
        "Penciled in: "
        <b id="pencil-sum">{pencil_sum(game.order.quotas[0])}</b>
        ". Start, and press in those months."
      } else {
        "Each month shows how many pairs one press will become by the fair."
        if game.phase == :planning { " Pick months to pencil in a plan." }
      }
    </p>
    <ol style.--across={@across}>
      for month in 0..@months {
        <li>
          if words.year(month, @months) is some(year)
              and (month == 0 or words.year(month - 1, @months) != year) {
            <span class="year" aria-hidden="true">"Year {year}"</span>
          }
          <Month month={month} quota={game.order.quotas[0]}/>
        </li>
      }
    </ol>
  </section>
}

// A blot comes off once its month has been pressed, or has gone.
fn is_hidden(month: Int) -> Bool {
  @blotted.has(month) and not is_past(month) and game.warren.pressed[month] is none
}

fn is_past(month: Int) -> Bool { game.phase == :parade or month < game.warren.month }

fn shown_worth(month: Int, quota: Quota) -> Text {
  if is_hidden(month) { "?" } else { quota.worths[month].with_commas() }
}

// Neither the total nor its distance from the order may give away what's under a blot.
fn pencil_sum(quota: Quota) -> Text {
  months = List
    .filled_by(game.order.months(), month => month)
    .filter(month => game.penciled[month] == quota.breed)
  terms = months.map(month => shown_worth(month, quota)).join(" + ")
  if months.any(month => is_hidden(month)) {
    return if months.size == 1 { terms } else { "{terms} = ?" }
  }

  total = quota.total(game.penciled)
  sum = if months.size > 1 { "{terms} = {total.with_commas()}" } else { total.with_commas() }
  "{sum}, {words.distance(total - quota.wanted)}"
}

view Month(month: Int, quota: Quota) {
  live name = words.month_name(month, game.order.months())
  live is_now = game.phase == :running and month == game.warren.month
  live is_pressed = game.warren.pressed[month] == quota.breed

  <PressButton
    class="plain month family-{game.family_number(month)}"
    class.past={is_past(month)}
    class.pressed={@is_pressed}
    aria-label="Month {month + 1}, {@name}, worth {shown_worth(month, quota)}{if @is_pressed { ", released" } else { "" }}"
    aria-current={if @is_now { "date" } else { none }}
    aria-pressed={game.penciled[month] == quota.breed}
    disabled={not (game.phase == :planning or @is_now)}
    breed={quota.breed}
    is_in_play={@is_now}
    on.choose={game.toggle_pencil(month, quota.breed)}
  >
    <span class="name">{@name.first_bytes(3)}</span>
    <span class="worth" class.blot={is_hidden(month)}>{shown_worth(month, quota)}</span>
    if @is_now { <Sand/> }
  </PressButton>
}

// This is a view of its own, since it's the only thing that changes in every frame.
view Sand() {
  <span class="sand" style.width="{(1.0 - game.month_gone) * 100.0}%"></span>
}
