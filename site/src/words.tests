import ./plan { example_plan }

test "each kind of change is put as an instruction" {
  cases: List<(Choice, Text)> = [
    (:cows(1), "Carry 1 cow instead of 22"),
    (:heifers(1), "Carry 1 heifer instead of 12"),
    (:rest(20), "Rest the grass for 20 days instead of 22"),
    (:place(:far_ley, 0), "Move Far Ley to the start of the round"),
    (:place(:home_field, 2), "Move Home Field to follow Spring Bank"),
    (:strips(:far_ley, 1), "Graze Far Ley in 1 strip instead of 2"),
    (:hay(:long_meadow, :no_cut), "Give up the hay from Long Meadow"),
    (:hay(:long_meadow, :july), "Take July hay from Long Meadow instead of June hay"),
    (:hay(:top_moor, :both), "Shut Top Moor up for 2 hay cuts"),
  ]
  for (change, text) in cases {
    expect change_text(example_plan, example_plan.after(change), change.setting()) == text
  }
}

// Each instruction that would leave the paddock where it is in this plan.
fn ways_to_place(plan: Plan, paddock: Paddock) -> List<Text> {
  at = plan.place(paddock)
  [
    if at == 0 { "the start of the round" } else { "follow {plan.order[at - 1].label}" },
    if at == 7 { "the end of the round" } else { "just before {plan.order[at + 1].label}" },
  ].map(place => "Move {paddock.label} to {place}")
}

test "an offered move means the same before her own move and after it" {
  moves = choices.all_choices().filter(it => it is :place(_, _) and not example_plan.has(it))
  for wanted in moves {
    for fix in moves {
      both = example_plan.after(fix).after(wanted)
      if fix.setting() == wanted.setting() or both == example_plan.after(wanted) { continue }
      :place(paddock, _) = fix else panic("it's a move")
      text = fix_text(example_plan, wanted, fix)
      expect ways_to_place(both, paddock).has(text)

      // She does as she's told in the grid, and then picks what she wanted.
      by_hand = fix.setting()
        .options()
        .map(it => example_plan.after(it))
        .filter(plan => ways_to_place(plan, paddock).has(text))
      expect (text, by_hand.map(plan => plan.after(wanted) == both)) == (text, [true])
    }
  }
}
