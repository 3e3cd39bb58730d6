// The form in which a buyer confirms a price for each grade.
import calls { Seen }
import ../../share/units { Price }
import ../../src/deals
import ../../src/harvests { Harvest, Standing }
import ../../src/prices { Prices }
import ../../src/request { Note }
import ./form_parts { Buttons, Field }
import ./format

pub view PriceForm(harvest: Harvest, seen: Seen<Standing>, on.close) {
  live current = Server.prices.current()

  if @current is some(some(posted)) {
    <PriceFields harvest={harvest} seen={seen} posted={posted} on.close={on.close()}/>
  } else {
    <div class="stack">
      <p role="status">{@current.failure?.message else "Loading the price list…"}</p>
      <footer><button type="button" on.click={on.close()}>"Cancel"</button></footer>
    </div>
  }
}

data Offer { price: Price }

view PriceFields(harvest: Harvest, seen: Seen<Standing>, posted: Prices, on.close) {
  // The form keeps the list that it opened with, so that no grade changes under a typed price.
  var opened = posted
  var typed: List<Price?> = posted.ladder.grades.map(grade => some(grade.price))
  live projection = harvest.terms.projection
  live expected = @opened.ladder.position_of(@projection.size)

  fn start_again() {
    @opened = posted
    @typed = posted.ladder.grades.map(grade => some(grade.price))
  }

  fn confirm(offers: List<Offer>, note: Note) {
    await Server.deals.confirm(seen, @opened.number, offers.map(offer => offer.price), note)
  }

  <form
    on.submit={
      await confirm(form)
      await on.close()
    }
  >
    <hgroup>
      <h2>"Confirm a price for each grade"</h2>
      <p>
        "About {format.kilos(@projection.kilos)} at {format.grams(@projection.size)}, in the week of {format.day(@projection.week)}"
      </p>
    </hgroup>
    <div class="grade-fields" key={@opened.number}>
      for i, grade in @opened.ladder.grades {
        <Field
          label="{grade.name} ($ per kg)"
          hint={format.size_range(grade.from, @opened.ladder.end_of(i))}
          name="offers[{i}].price"
          inputmode="decimal"
          value={edit @typed[i]}
          required
          autofocus={i == 0}
        />
      }
    </div>
    if @typed[@expected] is some(price) {
      listed = @opened.ladder.grades[@expected]
      <p class="alert" class.warning={price != listed.price} role="status">
        "As {listed.name}, that's {against_list(price, listed.price)}, and about {format.whole_money(price * @projection.kilos)} in all."
      </p>
    }
    <label>"Note to the farm (optional)" <textarea name="note" rows="2"></textarea></label>
    <p class="muted">"Once they're confirmed, these prices can't be changed."</p>
    if posted.number != @opened.number {
      <p class="alert warning" role="status">
        <span>
          "The price list has changed since you opened this. "
          <button type="button" class="link" on.click={start_again()}>
            "Start from the new list"
          </button>
        </span>
      </p>
    }
    <Buttons submit="Confirm" on.cancel={on.close()}/>
  </form>
}

fn against_list(price: Price, listed: Price) -> Text {
  if price == listed { return "the list price" }
  "{format.money((price - listed).abs())} {if price > listed { "above" } else { "below" }} the list price"
}
