// The sheet in which she edits the farm's figures.
import fields
import router
import extra/data_table
import widgets/dialog
import ./barn { kilograms_in_a_bale }
import ./dates { Month }
import ./draft
import ./entries { Entries, Figure, LandEntries }
import ./explain
import ./farm { Paddock, example_farm, paddock_count }
import ./planner
import ./refit_view { NeededChanges }
import ./words

data LandRow { name: Text, index: Int }
LandRow is fields.Fields

const land_rows = Paddock.all.map(paddock => LandRow { name: paddock.label, index: Int(paddock) })

const no_plan_found = "No working plan was found for these figures, even with one cow. "
  + "Not every order and length of turn was tried."

// A stray click on the calendar shouldn't cost her a sheet of typing.
action ask_to_close() {
  skip if running

  if draft.is_untouched
      or await dialog.confirm(
        "Discard these figures?",
        accept: "Discard",
        decline: "Keep editing",
      ) {
    draft.close()
  }
}

pub view Figures() {
  // A field can only be tied to a var of its own file, so what she types is held here.
  var entries = Entries.of(planner.accepted.farm)
  var copied = planner.accepted.farm

  // Otherwise, accepting the draft would put back the figures that another tab has just replaced.
  task follow_other_tab {
    restart on planner.accepted.farm

    @entries.follow(@copied, planner.accepted.farm)
    @copied = planner.accepted.farm
  }

  task revise_the_draft {
    restart on @entries

    draft.revise(@entries.farm())
  }

  task guard_her_typing {
    run while not draft.is_untouched

    await router.ask_before_leaving("Discard these figures?")
  }

  <dialog.Sheet
    class="sheet-of-figures"
    side={:left}
    aria-label="Farm figures"
    on.close={ask_to_close()}
  >
    // A key in any field can submit the form, so only their own button accepts changes to her plan.
    <form on.submit={if not draft.needs_changes { draft.accept() }}>
      <div class="entries">
        <hgroup>
          <h2>"Farm figures"</h2>
          <p>
            "These are made up, so put in your own. Grass is in kilograms of dry matter. Count only "
            "what stands above the stubble that you always leave."
          </p>
        </hgroup>
        <GrassFields entries={edit @entries}/>
        <LandTable lands={edit @entries.lands}/>
      </div>
      <Outcome entries={edit @entries}/>
    </form>
  </dialog.Sheet>
}

view GrassFields(edit entries: Entries) {
  <fieldset>
    <legend>"Appetite, in kg a day"</legend>
    <label>
      {Figure.cow_appetite.label()}
      <input inputmode="numeric" required value={edit @entries.cow_appetite}/>
    </label>
    <label>
      {Figure.heifer_appetite.label()}
      <input inputmode="numeric" required value={edit @entries.heifer_appetite}/>
    </label>
    <small class="rounding muted">"Round up to whole kilograms."</small>
  </fieldset>
  <fieldset>
    <legend>"Grass at turnout and daily growth, in kg a hectare"</legend>
    <label>
      {Figure.opening_grass.label()}
      <input inputmode="numeric" required value={edit @entries.opening_grass}/>
    </label>
    for at, month in Month.all key month {
      <label>
        {Figure.growth(month).label()}
        <input inputmode="numeric" required value={edit @entries.growth[at]}/>
      </label>
    }
  </fieldset>
  <fieldset>
    <legend>
      "Hay in the barn at turnout, in bales of {words.kilograms(kilograms_in_a_bale)}"
    </legend>
    <label class="wide">
      {Figure.carried_over.label()}
      <input inputmode="numeric" required value={edit @entries.carried_over}/>
    </label>
  </fieldset>
}

view LandTable(edit lands: [LandEntries; paddock_count]) {
  live columns = [
    data_table.column("name", "Paddock", sortable: false),
    data_table.column("area", "Hectares", has_data: false),
    data_table.column("vigor", "Growth, %", has_data: false),
    data_table.column("water", "Water", has_data: false),
  ]
  live table = data_table.table(land_rows, row => row.name, @columns)

  <data_table.Table table={@table} label="Paddocks" class="lands">
    view cell(row, field) {
      match field {
        "area" => <input
          class="short"
          inputmode="decimal"
          aria-label={Figure.hectares(Paddock.all[row.index]).label()}
          required
          value={edit @lands[row.index].hectares}
        />
        "vigor" => <input
          class="short"
          inputmode="numeric"
          aria-label={Figure.vigor(Paddock.all[row.index]).label()}
          required
          value={edit @lands[row.index].vigor}
        />
        "water" => <WaterField row={row} lands={edit @lands}/>
        else => "{row.name}"
      }
    }
  </data_table.Table>
}

// This isn't a slider, which would jump to a finger that's only scrolling, and has fewer pixels
// than there are dates.
view WaterField(row: LandRow, edit lands: [LandEntries; paddock_count]) {
  <select class="water" aria-label="Water in {row.name}" value={edit @lands[row.index].dry_from}>
    for dry_from in 0..=dates.season_days {
      <option value={dry_from}>{words.water_lasts(dry_from)}</option>
    }
  </select>
}

view Outcome(edit entries: Entries) {
  live with_figures = draft.season_with_figures

  <div class="outcome" class.broken={@with_figures is none or @with_figures?.fault is not none}>
    <div aria-live="polite">
      if @with_figures is none {
        <Mistakes entries={@entries}/>
      } else if @with_figures is some(season) and season.fault is some(fault) {
        <p><strong>"Your plan wouldn't work. "</strong>{explain.fault_text(season, fault)}</p>
        <NeededChanges
          plan={planner.accepted.plan}
          refit={draft.found_refit}
          lead="To make it work:"
          if_none={no_plan_found}
        />
      } else {
        <p><strong>"Your plan works with these figures."</strong></p>
      }
    </div>
    <div class="row">
      if draft.needs_changes {
        <button type="button" class="primary" on.click={draft.accept()}>
          "Use them and change my plan"
        </button>
      } else {
        // While a figure can't be read, pressing this takes her to its field.
        <button class="primary" disabled={draft.figures is not none and draft.found_refit is none}>
          "Use these figures"
        </button>
      }
      <button type="button" on.click={draft.close()}>"Cancel"</button>
      <button type="button" class="end" on.click={@entries = Entries.of(example_farm)}>
        "Fill in the made-up figures"
      </button>
    </div>
  </div>
}

view Mistakes(entries: Entries) {
  <p><strong>"These figures can't be tried yet."</strong>" Please enter:"</p>
  <ul>
    for mistake in entries.mistakes() {
      <li>{mistake}</li>
    }
  </ul>
}
