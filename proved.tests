// Each of these rules only speaks of histories in which its own calls succeed. Here's one for each,
// which shows that it isn't true just because there are none.

const oak = Name.exact("oak")
const elm = Name.exact("elm")
const ash = Name.exact("ash")

fn on(days: Int) -> Moment { Moment.epoch() + 24h * days }

fn with_oak_held() -> Registry {
  var registry = Registry.new()
  registry.claim("ann", oak, on(0))
  registry
}

fn bob_meddles() -> List<Call> {
  actions: List<Action> = [
    :take_name(oak),
    :release(oak),
    :look_up(oak),
    :merge_into("di"),
    :close_account,
    :sweep,
  ]
  actions.map(action => Call { caller: "bob", action, now: on(101) })
}

test "a name is reclaimed" {
  var registry = with_oak_held()
  expect release_then_reclaim(edit registry, "ann", oak, on(100), on(102), bob_meddles())
}

test "a hold earns its rest" {
  var registry = Registry.new()
  expect hold_then_release(edit registry, "ann", oak, on(0), on(500), bob_meddles()) == on(557)
}

test "two holds add up" {
  var registry = Registry.new()
  (first, second) = (Stay { from: on(0), to: on(100) }, Stay { from: on(120), to: on(130) })
  (second_end, first_end) = hold_twice(edit registry, "ann", oak, first, on(110), second)
  expect first_end == on(124) and second_end == on(148)
}

test "a name changes hands after its rest" {
  var registry = Registry.new()
  to = each(none, some(elm))
  hold_then_change_hands(edit registry, "ann", oak, on(100), [], on(100), to, "bob", on(107))
  expect registry.holder(oak) == "bob"
}

test "a stranger waits no less for a name when another is given up too late" {
  var registry = Registry.new(Policy { max_resting: 1 })
  for name in [oak, elm] { registry.claim("ann", name, on(0)) }
  _ = registry.release("ann", oak, on(100))
  to = each(none, some(ash))
  expect give_up_then_stranger_asks(edit registry, "ann", elm, to, on(1000), "bob", oak, on(101))
    == :resting_until(on(117))
  expect registry.holder(elm) is none
}

test "a name is kept through stale requests, and follows a merge" {
  var registry = Registry.new()
  actions: List<Action> = [:release(oak), :rename(oak, elm), :close_account, :merge_into("cy")]
  calls = actions.map(action => Call { caller: "ann", action, now: on(100) })
  expect claim_then_stale_calls(edit registry, "ann", oak, on(105), calls) == "cy"
  expect registry.holder(oak) == "cy"
}

test "a name is given up in order, though other dates are wrong" {
  calls = [
    Call { caller: "ann", action: :take_name(oak), now: on(0) },
    Call { caller: "ann", action: :release(oak), now: on(100) },
    Call { caller: "bob", action: :look_up(oak), now: on(116) },
    Call { caller: "ann", action: :take_name(ash), now: on(1_000_000) },
    Call { caller: "ann", action: :take_name(oak), now: on(100) },
  ]

  to = each(none, some(elm))
  expect anyone_acts_then_give_up(Policy {}, calls, "ann", oak, to, on(100)) == on(130)
}

test "an account is closed in order" {
  calls = [Call { caller: "ann", action: :take_name(oak), now: on(0) }] + bob_meddles()
  anyone_acts_then_close(Policy {}, calls, "ann", on(101))
}

test "lookups stop at the longest rest" {
  var registry = with_oak_held()
  release_then_look_up(edit registry, "ann", oak, on(100), List.filled_by(200, n => on(100 + n)))
  expect registry.free_at(oak, on(100)) == on(280)
}

test "lookups of a retired name stop at the longest rest" {
  var registry = with_oak_held()
  close_then_look_up(edit registry, "ann", oak, on(100), List.filled_by(200, n => on(100 + n)))
  expect registry.free_at(oak, on(100)) == on(280)
}

test "an old name follows its owner" {
  var registry = with_oak_held()
  calls = bob_meddles() + [Call { caller: "ann", action: :rename(elm, ash), now: on(102) }]
  expect rename_then_anyone_acts(edit registry, "ann", oak, elm, on(100), calls) == ash
  expect registry.forwards_to(oak, on(102)) == ash
}

test "an old name follows the merged account" {
  var registry = with_oak_held()
  _ = registry.rename("ann", oak, elm, on(100))
  calls = bob_meddles() + [Call { caller: "cy", action: :rename(elm, ash), now: on(102) }]
  expect merge_then_anyone_acts(edit registry, "ann", "cy", oak, elm, on(100), calls) == ash
  expect registry.forwards_to(oak, on(102)) == ash
}

test "a retired name is kept from everyone" {
  var registry = with_oak_held()
  calls = bob_meddles() + [Call { caller: "ann", action: :take_name(oak), now: on(102) }]
  close_then_anyone_acts(edit registry, "ann", oak, on(100), on(116), calls)
  expect registry.status(oak, on(116)) is :retired(_)
}

test "a closed id has nothing" {
  var registry = with_oak_held()
  _ = registry.rename("ann", oak, elm, on(100))
  expect close_then_list(edit registry, "ann", on(101), on(101))
}

test "a stranger waits no less for a merge, even one that's dated too late" {
  var registry = with_oak_held()
  _ = registry.release("ann", oak, on(100))
  now = each(on(101), on(1000))
  expect merge_then_stranger_asks(edit registry, "ann", "cy", now, "bob", oak, on(101))
    == :resting_until(on(117))
  expect registry.resting_names("cy", on(101)) == [oak]
}

test "merged names are kept from everyone else" {
  var registry = with_oak_held()
  _ = registry.rename("ann", oak, elm, on(100))
  calls = bob_meddles() + [Call { caller: "ann", action: :take_name(oak), now: on(102) }]
  merge_then_others_act(edit registry, "ann", "cy", each(oak, elm), on(100), on(116), calls)
  expect registry.holder(elm) == "cy" and registry.resting_names("cy", on(116)) == [oak]
}

test "a merged name earns the same rest" {
  var registry = with_oak_held()
  to = each(none, some(elm))
  expect merge_then_give_up(edit registry, "ann", "cy", on(50), oak, to, on(100)) == on(117)
}
