import ./plan { example_plan }

test "each kind of change is put as an instruction" {
  cases: List<(Choice, Text)> = [
    (:rest(20), "Rest the grass for 20 days instead of 22"),
    (:place(:far_ley, 0), "Move Far Ley to the start of the round"),
    (:place(:home_field, 2), "Move Home Field to follow Spring Bank"),
    (:strips(:far_ley, 1), "Graze Far Ley in 1 strip instead of 2"),
    (:hay(:long_meadow, :no_cut), "Give up the hay from Long Meadow"),
    (:hay(:long_meadow, :july), "Take July hay from Long Meadow instead of June hay"),
    (:hay(:top_moor, :both), "Shut Top Moor up for 2 hay cuts"),
  ]
  for (change, text) in cases {
    expect change_text(example_plan, example_plan.after(change), change.setting()) == text
  }
}
