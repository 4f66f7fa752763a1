// The sheet in which she edits the farm's figures. They're a draft until she accepts them, together
// with any changes that her plan then needs.
import fields
import router
import extra/data_table
import widgets/dialog
import ./barn { kilograms_in_a_bale }
import ./dates { Month }
import ./entries { Entries }
import ./explain
import ./farm { Paddock, example_farm }
import ./planner
import ./refit { refit_for }
import ./season { forecast }
import ./words

data LandRow { name: Text, index: Int }
LandRow is fields.Fields

const land_rows = Paddock.all.map(paddock => LandRow { name: paddock.label, index: Int(paddock) })

pub var is_open = false
var draft = Entries {}
live figures = @draft.farm()
live is_untouched = @figures == planner.accepted.farm

// Her plan, as it would go with the draft's figures, if they can all be read.
pub live tried = @figures.map(farm => forecast(farm, planner.accepted.plan))

live offer = if @figures is some(farm) { refit_for(farm, planner.accepted.plan) } else { none }
live needs_changes = @offer is some(found) and not found.changes.is_empty()

pub fn open() {
  planner.dismiss()
  @draft = Entries.of(planner.accepted.farm)
  @is_open = true
}

fn accept() {
  found = @offer else return
  if planner.adopt(found.setup) { @is_open = false }
}

// A stray click on the calendar shouldn't cost her a sheet of typing.
action ask_to_close() {
  skip if running

  if @is_untouched
      or await dialog.confirm(
        "Discard these figures?",
        accept: "Discard",
        decline: "Keep editing",
      ) {
    @is_open = false
  }
}

pub view Figures() {
  var copied = planner.accepted.farm

  // Otherwise, accepting the draft would put back the figures that another tab has just replaced.
  task follow_other_tab {
    restart on planner.accepted.farm

    @draft.follow(@copied, planner.accepted.farm)
    @copied = planner.accepted.farm
  }

  task guard_her_typing {
    run while not @is_untouched

    await router.ask_before_leaving("Discard these figures?")
  }

  <dialog.Sheet
    class="sheet-of-figures"
    side={:left}
    aria-label="Farm figures"
    on.close={ask_to_close()}
  >
    // A key in any field can submit the form, so only their own button accepts changes to her plan.
    <form on.submit={if not @needs_changes { accept() }}>
      <div class="entries">
        <hgroup>
          <h2>"Farm figures"</h2>
          <p>
            "These are made up, so put in your own. Grass is in kilograms of dry matter. Count only "
            "what stands above the stubble that you always leave."
          </p>
        </hgroup>
        <GrassFields/>
        <LandTable/>
      </div>
      <Outcome/>
    </form>
  </dialog.Sheet>
}

view GrassFields() {
  <fieldset>
    <legend>"Appetite, in kg a day"</legend>
    <label>
      "Cow and calf" <input inputmode="numeric" required value={edit @draft.cow_appetite}/>
    </label>
    <label>
      "Heifer" <input inputmode="numeric" required value={edit @draft.heifer_appetite}/>
    </label>
    <small class="rounding muted">"Round up to whole kilograms."</small>
  </fieldset>
  <fieldset>
    <legend>"Grass at turnout and daily growth, in kg a hectare"</legend>
    <label>
      "On 1 May" <input inputmode="numeric" required value={edit @draft.opening_grass}/>
    </label>
    for at, month in Month.all key month {
      <label>
        {month.label} <input inputmode="numeric" required value={edit @draft.growth[at]}/>
      </label>
    }
  </fieldset>
  <fieldset>
    <legend>
      "Hay in the barn at turnout, in bales of {words.kilograms(kilograms_in_a_bale)}"
    </legend>
    <label class="wide">
      "Bales carried over" <input inputmode="numeric" required value={edit @draft.carried_over}/>
    </label>
  </fieldset>
}

view LandTable() {
  live columns = [
    data_table.column("name", "Paddock", sortable: false),
    data_table.column("area", "Hectares", has_data: false),
    data_table.column("vigor", "Growth, %", has_data: false),
    data_table.column("water", "Water", has_data: false),
  ]
  live table = data_table.table(land_rows, row => row.name, @columns)

  <data_table.Table table={@table} label="Paddocks" class="lands">
    view cell(row, field) {
      match field {
        "area" => <input
          class="short"
          inputmode="decimal"
          aria-label="Hectares of {row.name}"
          required
          value={edit @draft.lands[row.index].hectares}
        />
        "vigor" => <input
          class="short"
          inputmode="numeric"
          aria-label="Growth in {row.name}"
          required
          value={edit @draft.lands[row.index].vigor}
        />
        "water" => <WaterField row={row}/>
        else => "{row.name}"
      }
    }
  </data_table.Table>
}

// This isn't a slider, which would jump to a finger that's only scrolling, and has fewer pixels
// than there are dates.
view WaterField(row: LandRow) {
  <select
    class="water"
    aria-label="Water in {row.name}"
    value={edit @draft.lands[row.index].dry_from}
  >
    for dry_from in 0..=dates.season_days {
      <option value={dry_from}>{words.water_lasts(dry_from)}</option>
    }
  </select>
}

view Outcome() {
  <div class="outcome" class.broken={@tried is none or @tried?.fault is not none}>
    <div aria-live="polite">
      if @tried is none {
        <Mistakes/>
      } else if @tried is some(tried) and tried.fault is some(fault) {
        <p><strong>"Your plan wouldn't work. "</strong>{explain.fault_text(tried, fault)}</p>
        <NeededChanges/>
      } else {
        <p><strong>"Your plan works with these figures."</strong></p>
      }
    </div>
    <div class="row">
      if @needs_changes {
        <button type="button" class="primary" on.click={accept()}>
          "Use them and change my plan"
        </button>
      } else {
        // While a figure can't be read, pressing this takes her to its field.
        <button class="primary" disabled={@figures is not none and @offer is none}>
          "Use these figures"
        </button>
      }
      <button type="button" on.click={@is_open = false}>"Cancel"</button>
      <button type="button" class="end" on.click={@draft = Entries.of(example_farm)}>
        "Fill in the made-up figures"
      </button>
    </div>
  </div>
}

view Mistakes() {
  <p><strong>"These figures can't be tried yet."</strong>" Please enter:"</p>
  <ul>
    for mistake in @draft.mistakes() {
      <li>{mistake}</li>
    }
  </ul>
}

view NeededChanges() {
  if @offer is some(found) {
    <p>"To make it work:"</p>
    <ul>
      for at, change in found.changes key at {
        <li>{words.change_text(planner.accepted.plan, found.setup.plan, change.setting())}</li>
      }
    </ul>
    if found.lowers_the_herd(planner.accepted.plan) { <p>{words.may_carry_more}</p> }
  } else {
    <p>
      "No working plan was found for these figures, even with one cow. Not every order and length "
      "of turn was tried."
    </p>
  }
}
