// One pond, as its farmer sees it.
import calls { Seen }
import icons { Icon }
import locale
import router
import time
import widgets/dialog
import widgets/menus
import ../../src/crops { UndoOffer }
import ../../src/ponds { OwnPond }
import ./forecast_panel { ForecastPanel }
import ./format
import ./harvest_banner { HarvestBanner }
import ./layout { Shell }
import ./pond_forms { EditPondDialog, NewCropDialog }
import ./samples_panel { CropSample, RemoveSampleDialog, SamplesPanel }

view PondScreen(id: Text) at "/ponds/{id}" in Shell {
  live report = await Server.ponds.one(id)
  live pond = @report.pond
  live is_harvested = @report.outlook is :harvested
  var is_restocking = false
  var removing: CropSample? = none

  <title>{@pond.details.name}</title>
  <header>
    <hgroup>
      <h1>{@pond.details.name}</h1>
      if @pond.samples.last() is some(last) {
        <p>"Last sampled on {format.day(last.day)}, at {format.grams(last.weight)}"</p>
      }
    </hgroup>
    <div class="row">
      if @is_harvested {
        <button class="primary" on.click={@is_restocking = true}>"Start a new crop"</button>
      } else {
        <button on.click={Window.focus("sample-weight")}>
          <Icon name={icons.scale}/>"New sample"
        </button>
      }
      <PondMenu pond={@pond} undo={@report.undo} on.restock={@is_restocking = true}/>
    </div>
  </header>
  if @report.harvest is some(harvest) {
    <HarvestBanner key={harvest.standing.id} harvest={harvest}/>
  }
  <ForecastPanel report={@report}/>
  if not @is_harvested {
    <div class="panels">
      <SamplesPanel pond={@pond} today={@report.today} on.remove={@removing = value}/>
      <EstimatesPanel pond={@pond} today={@report.today}/>
    </div>
  }
  if @removing is some(chosen) {
    <RemoveSampleDialog pond_id={id} chosen={chosen} on.close={@removing = none}/>
  }
  if @is_restocking {
    <NewCropDialog key={id} pond={@pond} today={@report.today} on.close={@is_restocking = false}/>
  }
}

view PondMenu(pond: OwnPond, undo: UndoOffer?, on.restock) {
  live decision = calls.deciding_on(pond)

  action remove() {
    skip if running

    is_sure = await dialog.confirm(
      "Remove {pond.details.name}?",
      detail: "Its samples and estimates go with it.",
      accept: "Remove",
      is_destructive: true,
    )
    if not is_sure { return }
    await Server.ponds.remove(@decision.seen)
    router.replace("/ponds")
  }

  action undo_restock(shown: OwnPond, offer: UndoOffer) {
    skip if running

    if offer.refusal is some(reason) { fail calls.invalid(reason) }
    is_sure = await dialog.confirm(
      "Undo the new crop in {shown.details.name}?",
      detail: what_undo_does(shown, offer),
      accept: "Undo it",
      is_destructive: true,
    )
    if is_sure {
      // allow(unchecked-edit): The question was about these, and a refresh doesn't change them.
      await Server.ponds.undo_restock(Seen.of(shown), Seen.of(offer))
    }
  }

  <menus.Menu class="ghost icon" aria-label="More for this pond">
    view label() { <Icon name={icons.ellipsis}/> }
    <menus.MenuItem on.click={on.restock()}>"Start a new crop"</menus.MenuItem>
    if undo is some(offer) {
      <menus.MenuItem on.click={undo_restock(pond, offer)}>"Undo new crop"</menus.MenuItem>
    }
    <menus.MenuItem on.click={remove()}>"Remove this pond"</menus.MenuItem>
  </menus.Menu>
}

fn what_undo_does(pond: OwnPond, offer: UndoOffer) -> Text {
  returning = offer.returning_samples.with_noun("sample", "samples")
  lost = pond.samples.size.with_noun("sample", "samples")
  "{returning} will come back, with the earlier crop's estimates. {lost} will be lost, with the new crop's."
}

view EstimatesPanel(pond: OwnPond, today: time.Date) {
  live stock = pond.details.estimates.stock
  var is_editing = false

  <div class="card stack">
    <div class="panel-top">
      <h2>"Your estimates"</h2>
      <button class="small" on.click={@is_editing = true}><Icon name={icons.pencil}/>"Edit"</button>
    </div>
    <dl class="facts estimates">
      <div>
        <dt>"Alive"</dt><dd>"{locale.number(@stock.alive)} on {format.day(@stock.counted_on)}"</dd>
      </div>
      <div><dt>"Losses"</dt><dd>"{format.percent(@stock.weekly_loss)} a week"</dd></div>
      <div><dt>"Feed"</dt><dd>"{format.money(pond.details.estimates.daily_feed)} a day"</dd></div>
    </dl>
    <p class="private"><Icon name={icons.lock}/>"The buyer never sees what your feed costs."</p>
  </div>
  if @is_editing {
    <EditPondDialog pond={pond} today={today} on.close={@is_editing = false}/>
  }
}
