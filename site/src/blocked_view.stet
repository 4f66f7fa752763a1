// Says why an option is blocked, and offers a way to free it. It isn't a dialog, so that the grid
// and the calendar can point at the same trouble.
import ./choices { Choice }
import ./explain { Blocker }
import ./explanation
import ./options_view { focus_option }
import ./planner
import ./preview
import ./words

pub view Blocked(wanted: Choice) {
  <section
    class="explanation"
    aria-labelledby="blocked-title"
    tabindex="-1"
    autofocus
    on.keydown.escape={close(wanted)}
  >
    <div>
      <h2 id="blocked-title">"Blocked: {words.choice_name(wanted)}"</h2>
      if explanation.season_with_wanted.fault is some(fault) {
        <p class="fault">{explain.fault_text(explanation.season_with_wanted, fault)}</p>
      }
    </div>
    <div>
      <h3>"Your choices in the way"</h3>
      <RoomForEveryOffer>
        view shown() {
          <BlockerList class="blockers" blockers={explanation.blockers}/>
        }
        view unseen(fix) { <BlockerList blockers={explanation.blockers_beside(fix)}/> }
      </RoomForEveryOffer>
    </div>
    <Offer wanted={wanted}/>
  </section>
}

// Takes the room of the longest offer's words, whichever is shown. Otherwise the buttons would move
// from one offer to the next, and a click meant for "Suggest another" could accept one.
view RoomForEveryOffer(shown: view(), unseen: view(Choice)) {
  <div class="room">
    shown()
    for at, fix in explanation.fixes key at {
      <div class="unseen">unseen(fix)</div>
    }
  </div>
}

view BlockerList(blockers: [Blocker], ...ul) {
  <ul ...>
    for at, blocker in blockers key at {
      <li><strong>"{choice_names(blocker)}."</strong>" {blocker.why}"</li>
    }
  </ul>
}

view Offer(wanted: Choice) {
  fn text_of(fix: Choice) -> Text { words.fix_text(planner.accepted.plan, wanted, fix) }

  fn accept(fix: Choice) {
    focus_option(wanted)
    explanation.accept_fix(wanted, fix)
  }

  <div class="offer">
    if explanation.offered_fix is some(fix) {
      <h3>"One change would free it"</h3>
      <RoomForEveryOffer>
        view shown() { <p class="fix" aria-live="polite">{text_of(fix)}</p> }
        view unseen(other) { <p>{text_of(other)}</p> }
      </RoomForEveryOffer>
    } else {
      <h3>"No single change would free it"</h3>
      <p>
        "Every other option has been tried with it. Ease some of the choices in the way, and look again."
      </p>
    }
    <div class="row">
      if explanation.offered_fix is some(fix) {
        <button
          class="primary"
          on.pointermove={if not event.touch { preview.point_at(:offer) }}
          on.pointerleave={preview.leave(:offer)}
          on.focus={preview.point_at(:offer)}
          on.blur={preview.leave(:offer)}
          on.click={accept(fix)}
        >
          "Make both changes"
        </button>
      }
      <button on.click={close(wanted)}>"Keep my plan"</button>
    </div>
    if explanation.fixes.size > 1 {
      <p class="another">
        <button class="link" on.click={explanation.skip_fix()}>"Suggest another"</button>
        " ({explanation.fix_index + 1} of {explanation.fixes.size})"
      </p>
    }
  </div>
}

fn choice_names(blocker: Blocker) -> Text {
  words.listed(blocker.settings.map(it => words.choice_name(planner.accepted.plan.chosen(it))))
}

fn close(wanted: Choice) {
  focus_option(wanted)
  explanation.dismiss()
}
